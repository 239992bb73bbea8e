// The dialogs in which a senior scientist adds a painting, or corrects its label.
import drafts
import editing { Draft }
import router
import widgets/dialog
import ../../src/paintings { Label }
import ../../src/studies { Painting }
import ./layout { Field, FormButtons }

pub view NewPaintingDialog(on.close) {
  var draft = Draft<Label>.blank()

  <dialog.AlertDialog aria-label="New painting" on.close={on.close()}>
    <h2>"New painting"</h2>
    <form
      edits={edit @draft}
      key={1}
      on.submit={
        id = await Server.paintings.add(form)
        router.push("/paintings/{id}")
      }
    >
      <LabelFields draft={edit @draft}/>
      <drafts.Autosave name="new painting"/>
      <FormButtons label="Add the painting" on.cancel={on.close()}/>
    </form>
  </dialog.AlertDialog>
}

pub view LabelDialog(painting: Painting, on.close) {
  var draft = Draft.of(painting.label)

  <dialog.AlertDialog aria-label="The painting's label" on.close={on.close()}>
    <h2>"Edit the label"</h2>
    <form
      edits={edit @draft}
      key={painting.id}
      on.submit={
        await Server.paintings.relabel(painting.id, form)
        on.close()
      }
    >
      <LabelFields draft={edit @draft}/>
      <drafts.Autosave name="label"/>
      <FormButtons label="Save" on.cancel={on.close()}/>
    </form>
  </dialog.AlertDialog>
}

view LabelFields(edit draft: Draft<Label>) {
  <Field label="Title" value={edit @draft.title} required autocomplete="off" autofocus/>
  <Field label="Artist" value={edit @draft.artist}/>
  <div class="field-row">
    <Field label="Date" value={edit @draft.made} placeholder="About 1660"/>
    <Field label="Inventory number" value={edit @draft.inventory_number} autocomplete="off"/>
  </div>
}
