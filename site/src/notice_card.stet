// Shows the host who has to hear of a dish's new description.
import calls
import locale
import ../../share/descriptions { quoted }
import ../../src/notices { ListedNotice, ListedParty }

pub view NoticeCard(notice: ListedNotice) {
  live decision = calls.deciding_on(notice)
  live title = "{notice.dish_name} has a new description"
  live in_person = notice.parties.filter(party => not party.telling.is_mailed)
  live mailed = notice.parties.filter(party => party.telling.is_mailed)

  <article class="card stack notice" aria-label={@title}>
    <h2>{@title}</h2>
    <p class="description">{quoted(notice.description)}</p>
    if not @in_person.is_empty() {
      <div class="in-person">
        <strong class="warning">"Tell these parties in person, since they can't be mailed"</strong>
        <Parties parties={@in_person}/>
      </div>
    }
    if not @mailed.is_empty() {
      <div class="mailed">
        <strong>"These parties are being mailed"</strong>
        <Parties parties={@mailed}/>
      </div>
    }
    <div class="row">
      <button
        aria-label="Done with {notice.dish_name}"
        on.click={await Server.notices.dismiss(@decision.seen)}
      >
        "Done"
      </button>
    </div>
  </article>
}

view Parties(parties: List<ListedParty>) {
  <ul>
    for party in parties {
      nights = locale.list(party.telling.nights.map(night => locale.date(night, :month_and_day)))
      <li>
        {party.name}
        if not party.room.is_blank() { " · {party.room}" }
        <span class="muted">", for {nights}"</span>
      </li>
    }
  </ul>
}
