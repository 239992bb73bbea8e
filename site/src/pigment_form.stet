// The dialogs in which a senior scientist enters a pigment, or corrects one.
import drafts
import editing { Draft }
import widgets/dialog
import ../../share/elements { Element }
import ../../share/pigment { Pigment }
import ../../src/pigments { Details }
import ./layout { Field, FormButtons }
import ./paint { PeriodicTable }

pub view NewPigmentDialog(usual: [Element], on.close) {
  var draft = Draft<Details>.blank().preset((edit new) => new.color.set("#b0a490"))

  <dialog.AlertDialog aria-label="New pigment" class="roomy" on.close={on.close()}>
    <h2>"New pigment"</h2>
    <form
      edits={edit @draft}
      key={1}
      on.submit={
        _ = await Server.pigments.add(form)
        on.close()
      }
    >
      <PigmentFields draft={edit @draft} usual={usual}/>
      <drafts.Autosave name="new pigment"/>
      <FormButtons label="Add to the library" on.cancel={on.close()}/>
    </form>
  </dialog.AlertDialog>
}

pub view EditPigmentDialog(pigment: Pigment, usual: [Element], on.close) {
  var draft = Draft.of(Details {
    name: pigment.name,
    formula: pigment.formula,
    color: pigment.color,
    elements: pigment.elements,
  })

  <dialog.AlertDialog aria-label="Edit pigment" class="roomy" on.close={on.close()}>
    <hgroup>
      <h2>"Edit {pigment.name}"</h2>
      <p>"Changing its elements changes what's concluded on every painting under study."</p>
    </hgroup>
    <form
      edits={edit @draft}
      key={pigment.id}
      on.submit={
        await Server.pigments.update(pigment.id, form)
        on.close()
      }
    >
      <PigmentFields draft={edit @draft} usual={usual}/>
      <drafts.Autosave name="pigment {pigment.id}"/>
      <FormButtons label="Save" on.cancel={on.close()}/>
    </form>
  </dialog.AlertDialog>
}

view PigmentFields(edit draft: Draft<Details>, usual: [Element]) {
  <div class="field-row">
    <Field label="Name" value={edit @draft.name} required autocomplete="off" autofocus/>
    <Field label="Formula (optional)" value={edit @draft.formula} autocomplete="off"/>
    <Field label="Color" type="color" value={edit @draft.color}/>
  </div>
  <fieldset form-part={edit @draft.elements}>
    <legend>"Elements"</legend>
    <small class="muted">
      "Choose only those that it always contains, since the absence of any one rules it out."
    </small>
    <PeriodicTable usual={usual}>
      view tile(element) {
        <label class="tile" data-tip={element.title()}>
          <input
            type="checkbox"
            aria-label={element.title()}
            value={element}
            checked={edit @draft.elements}
          />
          {element.symbol}
        </label>
      }
    </PeriodicTable>
  </fieldset>
}
