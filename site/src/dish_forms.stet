// The forms that add a dish and edit one.
import editing { Draft }
import ../../src/dish { Dish }
import ../../src/menu { MenuDish }
import ./forms { Field, FormButtons, FormDialog }

pub view NewDishForm(on.close) {
  var draft = Draft<Dish>.blank()

  <FormDialog title="New dish" on.close={on.close()}>
    <form
      edits={edit @draft}
      key="new-dish"
      on.submit={
        await Server.menu.add(form)
        on.close()
      }
    >
      <DishFields dish={edit @draft}/>
      <FormButtons submit="Add" on.cancel={on.close()}/>
    </form>
  </FormDialog>
}

pub view DishEditor(listed: MenuDish, on.close) {
  var draft = Draft.of(listed.dish)

  <FormDialog title="Edit dish" on.close={on.close()}>
    <form
      edits={edit @draft}
      key={listed.id}
      on.submit={
        await Server.menu.update(listed.id, form)
        on.close()
      }
    >
      <DishFields dish={edit @draft}/>
      <FormButtons submit="Save" on.cancel={on.close()}/>
    </form>
  </FormDialog>
}

view DishFields(edit dish: Draft<Dish>) {
  <Field label="Name" value={edit @dish.name} required autocomplete="off"/>
  <div class="field">
    <label>"Description" <textarea value={edit @dish.description}></textarea></label>
    <small class="muted">
      "Mention nuts, eggs and anything else that a guest may need to avoid."
    </small>
  </div>
  <Field label="Portions a pot holds" type="number" value={edit @dish.portions_per_pot} required/>
  <label><input type="checkbox" checked={edit @dish.is_vegetarian}/> "It's vegetarian"</label>
}
