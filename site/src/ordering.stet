// The controls with which a party starts, joins and leaves a pot. What they offer may be out of
// date by the time it's sent, so the server decides, and its refusal is shown.
import calls { Seen }
import icons { Icon }
import widgets/dialog
import widgets/menus
import ../../share/portions { most_to_add }
import ../../src/dinner { NightMenu, SharedPot }
import ../../src/menu { MenuDish }
import ../../src/orders
import ./dish_text { DishText }
import ./pot_card { PotCard }
import ./tagine { Glaze }

pub view DishesToStart(night: NightMenu) {
  <h2>"Start a pot"</h2>
  <ul class="dishes">
    for offer in night.to_start { <DishToStart night={night} offer={offer}/> }
  </ul>
}

view DishToStart(night: NightMenu, offer: MenuDish) {
  live decision = calls.deciding_on(offer)
  live most = most_to_add(night.undecided, offer.dish.portions_per_pot)

  <li class="card">
    <DishText dish={offer.dish}/>
    <PortionsForm
      verb="Start"
      dish_name={offer.dish.name}
      most={@most}
      on.order={await Server.orders.start(night.stay_id, night.date, @decision.seen, value)}
    />
  </li>
}

pub view PotToJoin(night: NightMenu, pot: SharedPot, glaze: Glaze) {
  live decision = calls.deciding_on(pot.order)
  live reading = calls.deciding_on(pot.dish.description)
  live own = pot.order.portions
  live more = most_to_add(night.undecided, pot.dish.portions_per_pot, pot.portions)

  <PotCard
    dish={pot.dish}
    menu_now_says={pot.menu_now_says}
    portions={pot.portions}
    own={@own}
    glaze={glaze}
    is_open={night.is_open}
  >
    if night.is_open and @own > 0 {
      <OwnOrder night={night} pot={pot} can_add={@more > 0}/>
    } else if night.is_open and @more > 0 {
      <PortionsForm
        verb="Join"
        dish_name={pot.dish.name}
        most={@more}
        is_primary={true}
        on.order={
          await Server.orders.set_portions(
            night.stay_id, night.date, @decision.seen, @reading.seen, value,
          )
        }
      />
    } else if @own > 0 {
      <strong class="own">"{@own} for you"</strong>
    } else {
      <p class="muted">"Other guests are having this."</p>
    }
  </PotCard>
}

view OwnOrder(night: NightMenu, pot: SharedPot, can_add: Bool) {
  live decision = calls.deciding_on(pot.order)
  live reading = calls.deciding_on(pot.dish.description)
  live own = pot.order.portions
  live name = pot.dish.name

  action change_by(step: Int) {
    skip if running

    // allow(unchecked-edit): A new description never stops anyone from taking less.
    described = if step > 0 { @reading.seen } else { Seen.of(pot.dish.description) }
    await Server.orders.set_portions(
      night.stay_id,
      night.date,
      @decision.seen,
      described,
      @own + step,
    )
  }

  action leave() {
    skip if running

    detail = if @own == pot.portions {
      "Nobody else is in this pot, so it will be free for another dish."
    } else {
      "The pot stays on for the others, and someone may take your place."
    }

    if await dialog.confirm("Leave {@name}?", detail, accept: "Leave the pot", decline: "Stay") {
      await Server.orders.leave(night.stay_id, night.date, @decision.seen)
    }
  }

  <div class="row">
    <button
      class="icon"
      aria-label="One less of {@name}"
      disabled={@own == 1}
      on.click={change_by(-1)}
    >
      <Icon name={icons.minus}/>
    </button>
    <strong class="own">"{@own} for you"</strong>
    <button
      class="icon"
      aria-label="One more of {@name}"
      disabled={not can_add}
      on.click={change_by(1)}
    >
      <Icon name={icons.plus}/>
    </button>
    <span class="row end">
      if not pot.switches.is_empty() { <SwitchMenu night={night} pot={pot}/> }
      <button class="ghost" aria-label="Leave {@name}" on.click={leave()}>"Leave"</button>
    </span>
  </div>
}

view SwitchMenu(night: NightMenu, pot: SharedPot) {
  live decision = calls.deciding_on(pot.order)

  <menus.Menu class="ghost" aria-label="Switch from {pot.dish.name}">
    view label() {
      "Switch"
      <Icon name={icons.chevron_down}/>
    }
    for offer in pot.switches {
      <SwitchItem
        offer={offer}
        on.pick={await Server.orders.switch(night.stay_id, night.date, @decision.seen, value)}
      />
    }
  </menus.Menu>
}

view SwitchItem(offer: MenuDish, on.pick: Seen<MenuDish>) {
  live decision = calls.deciding_on(offer)

  <menus.MenuItem aria-label="Switch to {offer.dish.name}" on.click={await on.pick(@decision.seen)}>
    {offer.dish.name}
  </menus.MenuItem>
}

// Until they pick a number it follows `most`, since a party usually eats together.
view PortionsForm(verb: Str, dish_name: Str, most: Int, is_primary: Bool = false, on.order: Int) {
  var picked: Int? = none
  live portions = min(@picked else most, most)

  <div class="portions" data-never-store="">
    if most > 1 {
      <select
        aria-label="Portions to {verb.lower_ascii()} {dish_name}"
        value={@portions}
        on.change={@picked = value}
      >
        for count in 1..=most {
          <option value={count}>{count.with_noun("portion", "portions")}</option>
        }
      </select>
    } else {
      <span>"1 portion"</span>
    }
    <button
      class.primary={is_primary}
      aria-label="{verb} {dish_name}"
      on.click={
        await on.order(@portions)
        @picked = none
      }
    >
      "{verb} this pot"
    </button>
  </div>
}
