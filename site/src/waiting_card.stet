// Where a party stands in a night's line, and the controls to join it, confirm a dish and withdraw.
import calls
import icons { Icon }
import widgets/dialog
import ../../src/dinner { NightMenu, Waiting }
import ../../src/dish { Dish }
import ../../src/line { Choice }
import ../../src/requests
import ./dish_text { DishText }
import ./request_form { RequestForm }

pub view JoinTheLine(night: NightMenu) {
  var is_asking = false

  <div class="row">
    <button on.click={@is_asking = true}>
      <Icon name={icons.hourglass}/>"Join the waiting list"
    </button>
    <span class="muted">
      "No room for what you'd like? You'll be seated if a place comes free."
    </span>
  </div>
  if @is_asking {
    <RequestForm night={night} on.close={@is_asking = false}/>
  }
}

// This goes when the request does, and takes its form with it.
pub view OwnRequestCard(night: NightMenu, waiting: Waiting) {
  live decision = calls.deciding_on(some(waiting.request))
  live portions = waiting.request.portions.with_noun("portion", "portions")
  var is_changing = false

  action withdraw() {
    skip if running

    detail = "You'll lose your place in line."
    if await dialog.confirm(
      "Stop waiting?",
      detail,
      accept: "Stop waiting",
      decline: "Keep waiting",
    ) {
      await Server.requests.withdraw(night.stay_id, night.date, @decision.seen)
    }
  }

  <article class="card stack request" aria-label="Your request">
    <hgroup>
      if night.is_open {
        <h2>"You're {ordinal(waiting.place)} in line"</h2>
        <p>"You're waiting for {@portions}, and will get the first of these that has room."</p>
      } else {
        <h2>"No place came free"</h2>
        <p>"You waited until noon for {@portions}."</p>
      }
    </hgroup>
    <ol>
      for choice in waiting.request.choices key choice.dish_id {
        <li>
          if waiting.to_confirm.first_where(it => it.dish_id == choice.dish_id) is some(latest) {
            <ToConfirm night={night} was={choice} latest={latest}/>
          } else {
            <ChoiceText choice={choice}/>
          }
          if night.is_open and not night.to_wait_for.any(it => it.id == choice.dish_id) {
            <p class="warning">"This isn't on offer at the moment."</p>
          }
        </li>
      }
    </ol>
    if night.is_open {
      <div class="row">
        <button on.click={@is_changing = true}>"Change request"</button>
        <button class="ghost" on.click={withdraw()}>"Withdraw"</button>
      </div>
    }
  </article>
  if @is_changing and night.is_open {
    <RequestForm night={night} on.close={@is_changing = false}/>
  }
}

view ToConfirm(night: NightMenu, was: Choice, latest: Choice) {
  live decision = calls.deciding_on(latest)

  <ChoiceText choice={latest}/>
  <div class="alert warning">
    <span>
      "This dish has changed since you asked, so you won't get it until you confirm it."
      if was.name != latest.name { " It was called {was.name}." }
      if was.is_vegetarian and not latest.is_vegetarian { " It's no longer vegetarian." }
    </span>
    <button
      aria-label="Confirm {latest.name}"
      on.click={await Server.requests.confirm(night.stay_id, night.date, @decision.seen)}
    >
      "Confirm"
    </button>
  </div>
}

view ChoiceText(choice: Choice) {
  Choice { name, description, is_vegetarian, .. } = choice

  <DishText dish={Dish { name, description, is_vegetarian }}/>
}

fn ordinal(place: Int) -> Text {
  match (place, place % 100, place % 10) {
    (1, _, _) => "first"
    (2, _, _) => "second"
    (3, _, _) => "third"
    (_, 11..=13, _) => "{place}th"
    (_, _, 1) => "{place}st"
    (_, _, 2) => "{place}nd"
    (_, _, 3) => "{place}rd"
    else => "{place}th"
  }
}

expect [3, 4, 11, 21, 22, 23, 112].map(ordinal)
  == ["third", "4th", "11th", "21st", "22nd", "23rd", "112th"]
