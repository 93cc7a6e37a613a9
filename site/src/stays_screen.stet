// The host's book of who is staying, and when.
import calls
import icons { Icon }
import locale
import time
import extra/data_table { DataTable, actions_column, column }
import widgets/dialog
import widgets/menus
import ../../src/stays { ListedStay }
import ./layout { Shell }
import ./stay_forms { NewStayForm, StayEditor }

const columns = [
  column("booking.name", "Party", also_shows: ["booking.email"]),
  column("booking.room", "Room"),
  column("booking.party_size", "People"),
  column("booking.arrival", "Dates"),
  column("status", "Status"),
  actions_column("Actions"),
]

view StaysScreen(edit past: Bool = false) at "/stays" in Shell {
  live booked = await Server.stays.list(@past)
  live table =
    data_table.table(@booked, stay => stay.id, columns, default_sort: "status,booking.arrival")
  var is_adding = false
  var edited_id: Text? = none

  <title>"Stays"</title>
  <header>
    <hgroup>
      <h1>"Stays"</h1>
      <p>"Each party can order for the nights of their stay, or you can order for them."</p>
    </hgroup>
    <button class="primary" on.click={@is_adding = true}>"Add a stay"</button>
  </header>
  <DataTable table={@table} label="Stays" empty="Nobody is staying or expected.">
    view filters() {
      <label><input type="checkbox" checked={edit @past}/> "Show past stays"</label>
    }
    view cell(stay, field) {
      match field {
        "booking.name" => <NameCell stay={stay}/>
        "booking.arrival" => <DatesCell stay={stay}/>
        "status" => <span class="badge" class.success={stay.status is :staying}>
          {stay.status.name}
        </span>
        "actions" => <StayMenu stay={stay} on.open={@edited_id = stay.id}/>
        else => "{@table.cell_text(stay, field)}"
      }
    }
  </DataTable>
  if @is_adding { <NewStayForm on.close={@is_adding = false}/> }
  if @booked.first_where(it => it.id == @edited_id) is some(edited) {
    <StayEditor stay={edited} on.close={@edited_id = none}/>
  }
}

view NameCell(stay: ListedStay) {
  <div class="two-lines">
    <a href="/stays/{stay.id}">{stay.booking.name}</a>
    <small>{stay.booking.email else "Orders at the desk"}</small>
  </div>
}

view DatesCell(stay: ListedStay) {
  (arrival, departure) = (stay.booking.arrival, stay.booking.departure)

  <div class="two-lines">
    <span>"{locale.date(arrival, :month_and_day)} to {locale.date(departure)}"</span>
    <small>{time.days_between(arrival, departure).with_noun("night", "nights")}</small>
  </div>
}

view StayMenu(stay: ListedStay, on.open) {
  live decision = calls.deciding_on(stay)

  action cancel() {
    skip if running

    is_sure = await dialog.confirm(
      "Cancel the stay for {stay.booking.name}?",
      "Their orders go too, apart from any for a night that has closed.",
      accept: "Cancel the stay",
      decline: "Keep it",
      is_destructive: true,
    )
    if is_sure { await Server.stays.cancel(@decision.seen) }
  }

  <menus.Menu aria-label="Change {stay.booking.name}" class="ghost icon small">
    view label() { <Icon name={icons.ellipsis}/> }
    <menus.MenuLink href="/stays/{stay.id}">"Order for them"</menus.MenuLink>
    <menus.MenuItem on.click={on.open()}>"Edit stay"</menus.MenuItem>
    <menus.MenuItem on.click={cancel()}>"Cancel stay"</menus.MenuItem>
  </menus.Menu>
}
