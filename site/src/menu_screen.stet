// The host's list of the dishes that guests can choose from.
import calls
import icons { Icon }
import widgets/dialog
import ../../src/menu { MenuDish }
import ../../src/notices
import ../../src/pot_counts
import ./dish_forms { DishEditor, NewDishForm }
import ./dish_text { DishText }
import ./layout { Shell }
import ./notice_card { NoticeCard }
import ./pot_count_forms { UsualPotsForm }

view MenuScreen() at "/menu" in Shell {
  live dishes = await Server.menu.list()
  live pot_count = await Server.pot_counts.usual()
  live to_tell = await Server.notices.list()
  var is_adding = false
  var edited_id: Text? = none

  <title>"Menu"</title>
  <header>
    <hgroup>
      <h1>"Menu"</h1>
      <p>"What the cook can make. The first guests to order decide which dishes go on."</p>
    </hgroup>
    <button class="primary" on.click={@is_adding = true}>"Add a dish"</button>
  </header>
  if not @to_tell.is_empty() {
    // The focus brings these into view as a dish's form closes, however far down its row is.
    <div class="stack" tabindex="-1" autofocus={not @is_adding and @edited_id is none}>
      for notice in @to_tell { <NoticeCard notice={notice}/> }
    </div>
  }
  <UsualPotsForm count={@pot_count}/>
  if @dishes.is_empty() {
    <div class="empty">
      <p>"There are no dishes yet, so guests have nothing to choose from."</p>
      <button on.click={await Server.menu.add_classics()}>"Start with the classics"</button>
    </div>
  } else {
    <ul class="list">
      for listed in @dishes {
        <DishRow listed={listed} on.open={@edited_id = listed.id}/>
      }
    </ul>
  }
  if @is_adding { <NewDishForm on.close={@is_adding = false}/> }
  if @dishes.first_where(it => it.id == @edited_id) is some(edited) {
    <DishEditor listed={edited} on.close={@edited_id = none}/>
  }
}

view DishRow(listed: MenuDish, on.open) {
  live name = listed.dish.name
  live decision = calls.deciding_on(listed)
  live is_offered =
    Server.menu.set_offered.pending_for(listed.id)?.is_offered else listed.is_offered

  action remove() {
    skip if running

    detail = "Any pot of it that guests have already chosen stays on."
    if await dialog.confirm("Remove {@name}?", detail, accept: "Remove", is_destructive: true) {
      await Server.menu.remove(@decision.seen)
    }
  }

  <li>
    <div>
      <DishText dish={listed.dish}/>
      <small>"{listed.dish.portions_per_pot.with_noun("portion", "portions")} to a pot"</small>
    </div>
    <span class="row">
      <label>
        <input
          type="checkbox"
          role="switch"
          aria-label="Offer {@name}"
          checked={@is_offered}
          on.change={Server.menu.set_offered(listed.id, checked)}
        />
        "Offer"
      </label>
      <button class="ghost icon" aria-label="Edit {@name}" on.click={on.open()}>
        <Icon name={icons.pencil}/>
      </button>
      <button class="ghost icon" aria-label="Remove {@name}" on.click={remove()}>
        <Icon name={icons.trash_2}/>
      </button>
    </span>
  </li>
}
