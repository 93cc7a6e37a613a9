// The parts that name a night and say how it stands.
import icons { Icon }
import locale
import time { Date }

pub view NightLabel(date: Date, today: Date, summary: Str, waiting: Text?) {
  day = if date == today {
    "Tonight"
  } else {
    "{locale.date(date, :short_weekday)}, {locale.date(date, :month_and_day)}"
  }

  <span class="two-lines night-label">
    <strong>{day}</strong>
    <small>{summary}</small>
    if waiting is some(words) { <small class="waiting">{words}</small> }
  </span>
}

pub view NightBanner(date: Date, is_open: Bool, children: view()) {
  <div class="banner tiled">
    <div>
      <h2>{locale.date(date, :full)}</h2>
      <p role="status">children()</p>
    </div>
    <span class="cutoff" class.is-open={is_open}>
      if is_open {
        <Icon name={icons.clock}/>
        "Orders close at noon, Morocco time"
      } else {
        <Icon name={icons.lock}/>
        "Final: orders closed at noon"
      }
    </span>
  </div>
}
