.night-label { min-width: 5.5rem; max-width: min(14rem, 30vw); text-align: start; line-height: 1.35 }
.night-label small { overflow: hidden; text-overflow: ellipsis; white-space: nowrap }
.night-label small.waiting { color: var(--primary-text); font-weight: 600 }

.banner {
  display: flex;
  flex-wrap: wrap;
  align-items: center;
  justify-content: space-between;
  gap: .75rem 1.5rem;
  padding: 1.25rem 1.5rem;
  border-radius: var(--radius);
}
.banner p { margin-top: .25rem; font-size: 1.05rem }

.cutoff {
  display: inline-flex;
  align-items: center;
  gap: .4rem;
  padding: .3rem .8rem;
  border-radius: 2rem;
  background: #fff;
  color: #2a1c05;
  font-size: .85rem;
  font-weight: 600;
}
.cutoff.is-open { background: var(--saffron) }
