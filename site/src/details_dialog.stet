// The form that corrects a pouch's details, or moves it to another hook.
import editing { Draft }
import widgets/dialog
import ../../src/cabinet { Summary }
import ../../src/corrections
import ./layout { Field, FormButtons }

pub view DetailsDialog(pouch: Summary, on.close) {
  var draft = Draft.of(pouch.details)

  <dialog.AlertDialog aria-label="Details" on.close={on.close()}>
    <form
      edits={edit @draft}
      key={pouch.id}
      on.submit={
        await Server.corrections.save(pouch.id, form)
        on.close()
      }
    >
      <hgroup><h2>"Correct the details"</h2><p>"Each change is noted in the history."</p></hgroup>
      <Field label="Property" value={edit @draft.property} required/>
      <Field label="What's in the pouch" value={edit @draft.contents}/>
      <Field label="Hook" value={edit @draft.hook} required/>
      <FormButtons submit="Save" on.cancel={on.close()}/>
    </form>
  </dialog.AlertDialog>
}
