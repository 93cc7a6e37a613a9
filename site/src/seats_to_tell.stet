// Shows the host whom the waiting list has seated and can't mail. That can happen at any moment, so
// every screen has this.
import locale
import ../../share/descriptions { quoted }
import ../../src/seat_notices

pub view SeatsToTell() {
  live found = Server.seat_notices.list()

  seats = @found else return

  if seats.is_empty() { return }
  <article class="card stack to-tell screen-only" aria-label="Seated from the waiting list">
    <strong class="warning" role="status">
      "Tell these parties in person that the waiting list has seated them"
    </strong>
    <ul class="list">
      for seat in seats {
        dinner = seat.dinner.value
        day = locale.date(seat.date, :month_and_day)
        <li>
          <div>
            {seat.name}
            if not seat.room.is_blank() { " · {seat.room}" }
            ", for {day}: {dinner.portions} × {dinner.dish_name}"
            <small>{quoted(dinner.description)}</small>
          </div>
          <button
            aria-label="Done with {seat.name} for {day}"
            on.click={await Server.seat_notices.dismiss(seat.id)}
          >
            "Done"
          </button>
        </li>
      }
    </ul>
  </article>
}
