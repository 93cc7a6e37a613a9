// The cook's sheet for one night: what goes in each pot, and who it's for.
import icons { Icon }
import locale
import time { Date }
import extra/data_table { column, Query }
import widgets/tabs
import ../../src/kitchen { Diners, Mark, NightTotal, PotToCook, Sheet }
import ./layout { Shell }
import ./night_parts { NightBanner, NightLabel }
import ./pot_card { FreePot, PotCard }
import ./pot_count_forms { NightPotsForm }
import ./tagine { Glaze, glaze_at }

view KitchenScreen(edit night: Date? = none) at "/kitchen" in Shell {
  var night_to_come: Date? = none
  live sheet = await Server.kitchen.sheet(@night)

  // Tonight has no date in the address, so that a screen that's left on moves to the next night.
  // One that was showing a night to come may have been asleep or offline until that was over.
  task follow_tonight {
    restart on @night, @sheet.date, @sheet.today

    (date, today) = (@sheet.date, @sheet.today)
    has_come = date == today or (date < today and @night_to_come == date)
    if has_come and @night == date { @night = none }
    @night_to_come = if date > today { date } else { none }
  }

  <title>"Kitchen"</title>
  <header>
    <h1>"Kitchen"</h1>
    <div class="row screen-only">
      <button
        class="ghost icon"
        aria-label="Previous week"
        on.click={@night = @sheet.date.plus_days(-7)}
      >
        <Icon name={icons.chevron_left}/>
      </button>
      <button class="ghost" on.click={@night = none}>"Today"</button>
      <button
        class="ghost icon"
        aria-label="Next week"
        on.click={@night = @sheet.date.plus_days(7)}
      >
        <Icon name={icons.chevron_right}/>
      </button>
      <button class="icon" aria-label="Print" on.click={Window.print()}>
        <Icon name={icons.printer}/>
      </button>
    </div>
  </header>
  <tabs.Tabs
    id="nights"
    class="nights screen-only"
    aria-label="Nights"
    items={@sheet.week.map(it => it.date)}
    selected={@sheet.date}
    on.select={@night = if value == @sheet.today { none } else { value }}
  >
    view label(date) {
      total = @sheet.week.first_where(it => it.date == date) else return
      <NightLabel
        date={date}
        today={@sheet.today}
        summary={summary(total)}
        waiting={if total.waiting > 0 { "{total.waiting} waiting" } else { none }}
      />
    }
  </tabs.Tabs>
  <tabs.Panel id="nights" class="night kitchen">
    <OneNight sheet={@sheet} key={@sheet.date}/>
  </tabs.Panel>
}

fn summary(total: NightTotal) -> Text {
  if total.pot_count == 0 { return "Closed" }
  if total.portions == 0 { "No orders" } else { total.portions.with_noun("portion", "portions") }
}

view OneNight(sheet: Sheet) {
  live free_pots = sheet.pot_count - sheet.pots.size

  if sheet.date < sheet.today {
    <div class="alert warning" role="status"><strong>"This night is over"</strong></div>
  }
  <NightBanner date={sheet.date} is_open={sheet.is_open}>{headline(sheet)}</NightBanner>
  <div class="pots">
    for i, pot in sheet.pots {
      <PotOnStove sheet={sheet} pot={pot} glaze={glaze_at(i)}/>
    }
    if sheet.is_open and @free_pots > 0 {
      <FreePot count={@free_pots}>"Guests can still choose another dish."</FreePot>
    }
  </div>
  if not sheet.line.is_empty() { <WaitingList sheet={sheet}/> }
  if not sheet.without_dinner.is_empty() {
    title = if sheet.is_open { "Still to choose" } else { "Not dining" }
    <PartyTable sheet={sheet} title={title} parties={sheet.without_dinner}/>
  }
  if not sheet.eating_out.is_empty() {
    <PartyTable sheet={sheet} title="Eating out" parties={sheet.eating_out}/>
  }
  if sheet.may_manage and sheet.is_open {
    <NightPotsForm date={sheet.date} count={sheet.pot_count}/>
  }
}

fn headline(sheet: Sheet) -> Text {
  if sheet.pot_count == 0 { return "The kitchen is closed." }
  if sheet.portions == 0 {
    return if sheet.is_open { "Nobody has ordered yet." } else { "There's nothing to cook." }
  }

  total = "{sheet.portions.with_noun("portion", "portions")} in {sheet.pots.size.with_noun("pot", "pots")}"
  if sheet.is_open { "{total} so far." } else { "Prepare {total}." }
}

view PotOnStove(sheet: Sheet, pot: PotToCook, glaze: Glaze) {
  <PotCard
    dish={pot.dish}
    menu_now_says={pot.menu_now_says}
    portions={pot.portions}
    glaze={glaze}
    is_open={sheet.is_open}
  >
    <p class="to-prepare">{pot.portions.with_noun("portion", "portions")}</p>
    <ul class="diners">
      for party in pot.diners {
        <li>
          <strong>"{party.people} ×"</strong>
          <div><Party sheet={sheet} party={party} is_in_pot={true}/></div>
        </li>
      }
    </ul>
  </PotCard>
}

view WaitingList(sheet: Sheet) {
  live people = sheet.line.sum(it => it.diners.people)

  <h2>
    if sheet.is_open { "Waiting list" } else { "Waited, no place" }
  </h2>
  <div class="card stack line">
    if sheet.is_open {
      <p class="row">
        <span>"{@people.with_noun("person", "people")} waiting"</span>
        if sheet.one_more_pot_seats > 0 {
          <strong class="warning">"One more pot would seat {sheet.one_more_pot_seats}"</strong>
        }
      </p>
    }
    <ol>
      for waiting in sheet.line key waiting.diners.stay_id {
        party = waiting.diners
        <li>
          <Party sheet={sheet} party={party} is_in_pot={false}>
            <p><strong>"{party.people} × "</strong>{waiting.dishes.join(", or else ")}</p>
            if not waiting.to_confirm.is_empty() {
              <p class="mark warning">"Has to confirm {locale.list(waiting.to_confirm)}"</p>
            }
          </Party>
        </li>
      }
    </ol>
  </div>
}

const columns = [column("name", "Party"), column("room", "Room"), column("people", "People")]

view PartyTable(sheet: Sheet, title: Str, parties: List<Diners>) {
  // A printout has only the page of a table that's showing, so there's just one.
  var query = Query { page_size: 0xffff_ffff }
  live table = data_table.table(
    parties,
    party => party.stay_id,
    columns,
    @query,
    default_sort: "name",
    on.query: @query = value,
  )

  <h2>{title}</h2>
  <data_table.Table table={@table} label={title} cards={false}>
    view cell(party, field) {
      if field == "name" {
        <PartyLink sheet={sheet} party={party}/>
      } else {
        "{@table.cell_text(party, field)}"
      }
    }
  </data_table.Table>
}

// A party's name and room, then `children`, then its marks and its note. In a pot the marks are
// red, since they mean portions that nobody will eat.
view Party(sheet: Sheet, party: Diners, is_in_pot: Bool, children: view() = view() {}) {
  if is_in_pot { {party.name} } else { <PartyLink sheet={sheet} party={party}/> }
  if not party.room.is_blank() { <span class="muted">" · {party.room}"</span> }
  children()
  if is_in_pot and sheet.marks.get(party.stay_id) is some(mark) {
    <p class="mark danger">{in_words(mark)}</p>
  }
  if sheet.parties_out.has(party.stay_id) {
    <p class="mark" class.danger={is_in_pot}>"Eating out"</p>
  }
  if not party.note.is_blank() {
    <p class="note"><Icon name={icons.message_square_warning}/>{party.note}</p>
  }
}

// For a host, a party's name leads to where they order for it that night.
view PartyLink(sheet: Sheet, party: Diners) {
  if sheet.may_manage {
    <a href="/stays/{party.stay_id}?night={sheet.date}">{party.name}</a>
  } else {
    {party.name}
  }
}

fn in_words(mark: Mark) -> Text {
  match mark {
    :no_longer_staying => "No longer staying"
    :now_party_of(people) => "Now a party of {people}"
  }
}
