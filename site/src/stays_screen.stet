// The host's book of who is staying, and when.
import locale
import time
import extra/data_table { DataTable, column }
import ../../src/stays { ListedStay }
import ./layout { Shell }
import ./stay_forms { NewStayForm }

const columns = [
  column("booking.name", "Party", also_shows: ["booking.email"]),
  column("booking.room", "Room"),
  column("booking.party_size", "People"),
  column("booking.arrival", "Dates"),
  column("status", "Status"),
]

view StaysScreen(edit past: Bool = false) at "/stays" in Shell {
  live booked = await Server.stays.list(@past)
  live table =
    data_table.table(@booked, stay => stay.id, columns, default_sort: "status,booking.arrival")
  var is_adding = false

  <title>"Stays"</title>
  <header>
    <hgroup>
      <h1>"Stays"</h1>
      <p>"Each party can order for the nights of their stay, or you can order for them."</p>
    </hgroup>
    <button class="primary" on.click={@is_adding = true}>"Add a stay"</button>
  </header>
  <DataTable table={@table} label="Stays" empty="Nobody is staying or expected.">
    view filters() {
      <label><input type="checkbox" checked={edit @past}/> "Show past stays"</label>
    }
    view cell(stay, field) {
      match field {
        "booking.name" => <NameCell stay={stay}/>
        "booking.arrival" => <DatesCell stay={stay}/>
        "status" => <span class="badge" class.success={stay.status is :staying}>
          {stay.status.name}
        </span>
        else => "{@table.cell_text(stay, field)}"
      }
    }
  </DataTable>
  if @is_adding { <NewStayForm on.close={@is_adding = false}/> }
}

view NameCell(stay: ListedStay) {
  <div class="two-lines">
    <a href="/stays/{stay.id}">{stay.booking.name}</a>
    <small>{stay.booking.email else "Orders at the desk"}</small>
  </div>
}

view DatesCell(stay: ListedStay) {
  (arrival, departure) = (stay.booking.arrival, stay.booking.departure)

  <div class="two-lines">
    <span>"{locale.date(arrival, :month_and_day)} to {locale.date(departure)}"</span>
    <small>{time.days_between(arrival, departure).with_noun("night", "nights")}</small>
  </div>
}
