// The forms in which the host says how many pots the cook has.
import editing { Draft }
import time { Date }
import widgets/toasts
import ../../src/night { PotCount }
import ../../src/pot_counts

pub view UsualPotsForm(count: PotCount) {
  var draft = Draft.of(count)

  <form
    class="card"
    edits={edit @draft}
    key="usual-pots"
    on.submit={
      await Server.pot_counts.set_usual(form)
      toasts.show("The number of pots has been saved.", kind: :success)
    }
  >
    <CountField
      label="Pots each night"
      hint="To change just one night, open it in the kitchen."
      count={edit @draft}
    />
  </form>
}

pub view NightPotsForm(date: Date, count: PotCount) {
  var draft = Draft.of(count)

  <form
    class="card screen-only"
    edits={edit @draft}
    key={date}
    on.submit={await Server.pot_counts.set_for_night(date, form)}
  >
    <CountField label="Pots this night" hint="With 0, the kitchen is closed." count={edit @draft}/>
  </form>
}

view CountField(label: Str, hint: Str, edit count: Draft<PotCount>) {
  <div class="row">
    <div class="two-lines words"><strong>{label}</strong> <small>{hint}</small></div>
    <div class="count"><input type="number" aria-label={label} value={edit @count} required/></div>
    <button>"Set pots"</button>
  </div>
}
