// The forms for a stay.
import editing { Draft }
import ../../src/stays { Booking, ListedStay }
import ./forms { Field, FormButtons, FormDialog }

pub view NewStayForm(on.close) {
  var draft = Draft<Booking>.blank()

  <FormDialog title="New stay" on.close={on.close()}>
    <form
      edits={edit @draft}
      key="new-stay"
      on.submit={
        _ = await Server.stays.add(form)
        on.close()
      }
    >
      <StayFields booking={edit @draft}/>
      <FormButtons submit="Add" on.cancel={on.close()}/>
    </form>
  </FormDialog>
}

pub view StayEditor(stay: ListedStay, on.close) {
  var draft = Draft.of(stay.booking)

  <FormDialog title="Edit stay" on.close={on.close()}>
    <form
      edits={edit @draft}
      key={stay.id}
      on.submit={
        await Server.stays.update(stay.id, form)
        on.close()
      }
    >
      <StayFields booking={edit @draft}/>
      <p class="muted">
        "If you take a night away, its order goes too, unless that night has closed."
      </p>
      <FormButtons submit="Save" on.cancel={on.close()}/>
    </form>
  </FormDialog>
}

view StayFields(edit booking: Draft<Booking>) {
  <Field label="Name" value={edit @booking.name} required autocomplete="off"/>
  <Field
    label="Email"
    hint="A new guest gets a link to sign in. Leave it blank if they'll order at the desk."
    type="email"
    value={edit @booking.email}
    autocomplete="off"
  />
  <div class="field-pair">
    <Field label="Their room" value={edit @booking.room}/>
    <Field label="How many people" type="number" value={edit @booking.party_size} required/>
    <Field label="Arrives" type="date" value={edit @booking.arrival} required/>
    <Field label="Leaves" type="date" value={edit @booking.departure} required/>
  </div>
}
