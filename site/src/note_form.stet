import editing { Draft }
import widgets/toasts
import ../../src/dinner
import ../../src/stay { Note }

pub view NoteForm(stay_id: Text, note: Note) {
  var draft = Draft.of(note)

  <form
    class="note"
    edits={edit @draft}
    key={stay_id}
    on.submit={
      await Server.dinner.set_note(stay_id, form)
      toasts.show("Your note has been saved.", kind: :success)
    }
  >
    <label>
      "Allergies, or anything else the cook should know"
      <textarea value={edit @draft}></textarea>
    </label>
    <p class="muted">
      "Only the cook and the host see this. Pots are shared, so tell your host about a serious allergy in person too."
    </p>
    <button>"Save note"</button>
  </form>
}
