// The controls with which a party says that it's eating out, and takes that back.
import calls
import icons { Icon }
import widgets/dialog
import ../../src/dinner { NightMenu }
import ../../src/eating_out { Stake }

pub view EatOut(night: NightMenu) {
  live decision = calls.deciding_on(night.stake)

  action declare() {
    skip if running

    if consequence(night.stake, night.is_open) is some(detail) {
      is_sure =
        await dialog.confirm("Eat out?", detail, accept: "We're eating out", decline: "Stay in")
      if not is_sure { return }
    }

    await Server.eating_out.declare(night.stay_id, night.date, @decision.seen)
  }

  <div class="row">
    <button on.click={declare()}><Icon name={icons.door_open}/>"Eating out"</button>
    <span class="muted">"Have a table in town? Let the kitchen know."</span>
  </div>
}

// Returns none if there's nothing to ask about.
fn consequence(stake: Stake, is_open: Bool) -> Text? {
  portions = stake.portions.with_noun("portion", "portions")
  match (is_open, stake.portions > 0, stake.is_waiting) {
    (_, false, false) => none
    (true, true, true) => "You'll give up your {portions}, and lose your place in line."
    (true, true, false) => "You'll give up your {portions}, and someone may take your place."
    (true, false, true) => "You'll lose your place in line."
    (false, true, _) => "Orders closed at noon, so your {portions} will still be cooked."
    (false, false, true) =>
      "The waiting list closed at noon, so it will still show that you waited."
  }
}

pub view EatingOutCard(night: NightMenu, is_over: Bool) {
  <article class="card stack eating-out">
    <hgroup>
      <h2>"Eating out"</h2>
      if night.is_open {
        <p>"Ordering or joining the waiting list takes this back."</p>
      } else if night.stake.portions > 0 {
        <p>"Orders closed at noon, so yours stands. The kitchen's sheet shows that you're out."</p>
      }
    </hgroup>
    if not is_over {
      <div class="row">
        <button on.click={await Server.eating_out.take_back(night.stay_id, night.date)}>
          "We'll be in after all"
        </button>
      </div>
    }
  </article>
}
