// A party's dinners, a night at a time. The host uses it too, to order for them.
import locale
import time { Date }
import widgets/tabs
import ../../src/dinner { NightMenu, PlannedNight }
import ./eating_out_parts { EatOut, EatingOutCard }
import ./layout { Shell }
import ./night_parts { NightBanner, NightLabel }
import ./note_form { NoteForm }
import ./ordering { DishesToStart, PotToJoin }
import ./pot_card { FreePot }
import ./tagine { glaze_at }
import ./waiting_card { JoinTheLine, OwnRequestCard }

view DinnerScreen(id: Text, edit night: Date? = none) at "/stays/{id}" in Shell {
  live plan = await Server.dinner.plan(id)
  live menu = await Server.dinner.night_menu(id, @night)

  <title>"Dinner for {@plan.name}"</title>
  <hgroup>
    <h1>"Dinner for {@plan.name}"</h1>
    <p>
      "A table for {@plan.party_size}. The first guests to choose decide what goes in the pots, and the rest join them."
    </p>
  </hgroup>
  <tabs.Tabs
    id="nights"
    class="nights"
    aria-label="Nights"
    items={@plan.nights.map(it => it.date)}
    selected={@menu.date}
    on.select={@night = value}
  >
    view label(date) {
      planned = @plan.nights.first_where(it => it.date == date) else return
      <NightLabel
        date={date}
        today={@plan.today}
        summary={summary(planned)}
        waiting={if planned.is_open and planned.is_waiting { "Waiting" } else { none }}
      />
    }
  </tabs.Tabs>
  <tabs.Panel id="nights" class="night">
    <OneNight menu={@menu} is_over={@menu.date < @plan.today} key={@menu.date}/>
  </tabs.Panel>
  <section>
    <h2>"A note for the cook"</h2>
    <NoteForm stay_id={id} note={@plan.note}/>
  </section>
}

fn summary(night: PlannedNight) -> Text {
  if night.is_eating_out { return "Eating out" }
  if not night.dishes.is_empty() { return locale.list(night.dishes) }
  if not night.is_open { return "No dinner" }
  if night.is_waiting { "No place yet" } else { "Not chosen" }
}

view OneNight(menu: NightMenu, is_over: Bool) {
  <NightBanner date={menu.date} is_open={menu.is_open}>{advice(menu)}</NightBanner>
  if menu.is_eating_out {
    <EatingOutCard night={menu} is_over={is_over}/>
  } else if not is_over {
    <EatOut night={menu}/>
  }
  if menu.waiting is some(waiting) { <OwnRequestCard night={menu} waiting={waiting}/> }
  <div class="pots">
    for i, pot in menu.pots key pot.order.pot_id {
      <PotToJoin night={menu} pot={pot} glaze={glaze_at(i)}/>
    }
    if menu.is_open and menu.free_pots > 0 {
      <FreePot count={menu.free_pots}>
        if menu.to_start.is_empty() {
          "The next guest to choose a new dish gets it."
        } else {
          "Choose a dish below, and it goes on for everyone."
        }
      </FreePot>
    }
  </div>
  if not menu.to_start.is_empty() { <DishesToStart night={menu}/> }
  if menu.waiting is none and not menu.to_wait_for.is_empty() { <JoinTheLine night={menu}/> }
}

// Says where the party stands that night.
fn advice(menu: NightMenu) -> Text {
  if menu.is_eating_out { return "You're eating out." }
  ordered = menu.pots
    .filter(pot => pot.order.portions > 0)
    .map(pot => "{pot.order.portions} × {pot.dish.name}")
  can_join = menu.pots.any(pot => pot.portions < pot.dish.portions_per_pot)
  can_start = not menu.to_start.is_empty()

  if not ordered.is_empty() {
    rest = if menu.undecided > 0 { " Nothing is ordered for {menu.undecided} of you." } else { "" }
    "You're having {locale.list(ordered)}.{rest}"
  } else if menu.pots.is_empty() and menu.free_pots == 0 {
    "The kitchen is closed."
  } else if not menu.is_open {
    "You have no dinner ordered."
  } else if menu.waiting is not none {
    "You're on the waiting list, and have no dinner ordered yet."
  } else {
    choices(can_join, can_start)
  }
}

table choices(can_join: Bool, can_start: Bool) -> Str {
  true  | true  => "Join a pot that's on, or start another."
  true  | false => "The dishes are decided. Join a pot while there's room."
  false | true  => "There's a free pot, so the choice is yours."
  false | false => "Sorry, there's nothing left to order. A place may come free if someone leaves."
}
