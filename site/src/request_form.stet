// The form that makes or changes a party's request. It shows each chosen dish in full, since saving
// counts as having read it.
import calls
import ../../src/dinner { NightMenu }
import ../../src/menu { MenuDish }
import ../../src/requests
import ./dish_text { DishText }
import ./forms { FormButtons, FormDialog }

const labels: List<Text> = ["First choice", "Second choice", "Third choice"]

pub view RequestForm(night: NightMenu, on.close) {
  live decision = calls.deciding_on(night.waiting.map(it => it.request))
  live reading = calls.deciding_on(night.to_wait_for)
  var wanted: Int = night.waiting?.request.portions else night.undecided
  var picked: List<Text> =
    List.filled_by(labels.size, i => Text(night.waiting?.request.choices.get(i)?.dish_id else ""))

  live largest_pot = night.to_wait_for.map(it => Int(it.dish.portions_per_pot)).max() else 1
  live most = min(night.undecided, @largest_pot)
  live portions = min(@wanted, @most)
  live dishes = night.to_wait_for.filter(it => @portions <= it.dish.portions_per_pot)

  // A dish drops out if it's taken off the menu, or its pot can't hold that many.
  live ids = @picked.map(id => if @dishes.any(it => it.id == id) { id } else { "" })

  <FormDialog title="Wait for a place" on.close={on.close()}>
    <form
      data-never-store=""
      on.submit={
        await Server.requests.ask(
          night.stay_id,
          night.date,
          @decision.seen,
          @reading.seen,
          @portions,
          @ids.filter(id => not id.is_empty()),
        )
        on.close()
      }
    >
      <label>
        "Portions"
        <select value={@portions} on.change={@wanted = value}>
          for count in 1..=@most { <option value={count}>"{count}"</option> }
        </select>
      </label>
      if night.waiting is some(waiting) and @portions > waiting.request.portions {
        <p class="warning">"Asking for more portions moves you to the back of the line."</p>
      }
      for i, label in labels key i {
        <DishField
          label={label}
          id={@ids[i]}
          dishes={@dishes.filter(it => it.id == @ids[i] or not @ids.has(it.id))}
          on.pick={
            @picked = @ids
            @picked[i] = value
          }
        />
      }
      <FormButtons submit="Save request" on.cancel={on.close()}/>
    </form>
  </FormDialog>
}

view DishField(label: Str, id: Text, dishes: List<MenuDish>, on.pick: Text) {
  <div class="field">
    <label>
      {label}
      <select value={id} on.change={on.pick(value)}>
        <option value="">"None"</option>
        for offer in dishes { <option value={offer.id}>{offer.dish.name}</option> }
      </select>
    </label>
    if dishes.first_where(it => it.id == id) is some(chosen) { <DishText dish={chosen.dish}/> }
  </div>
}
