// The dialogs in which someone marks a spot, or corrects one.
import drafts
import editing { Draft }
import router
import widgets/dialog
import ../../src/spots { Details }
import ../../src/state { Thousandths }
import ../../src/studies { Spot, Study }
import ./layout { Field, FormButtons }
import ./spot_map { Placed, ZoomablePhoto }

pub view NewSpotDialog(study: Study, on.close) {
  var draft = Draft<Details>.blank().preset((edit new) => {
    new.across.set(500)
    new.down.set(500)
  })

  <dialog.AlertDialog aria-label="New spot" class="roomy" on.close={on.close()}>
    <h2>"Mark a spot"</h2>
    <form
      edits={edit @draft}
      key={study.painting.id}
      on.submit={
        number = await Server.spots.mark(study.painting.id, form)
        router.push("/paintings/{study.painting.id}/spots/{number}")
      }
    >
      <SpotFields draft={edit @draft} study={study}/>
      <drafts.Autosave name="new spot"/>
      <FormButtons label="Add the spot" on.cancel={on.close()}/>
    </form>
  </dialog.AlertDialog>
}

pub view EditSpotDialog(study: Study, spot: Spot, on.close) {
  var draft = Draft.of(spot.details)

  <dialog.AlertDialog aria-label="Correct the spot" class="roomy" on.close={on.close()}>
    <h2>"Correct spot {spot.number}"</h2>
    <form
      edits={edit @draft}
      key={spot.number}
      on.submit={
        await Server.spots.correct(study.painting.id, spot.number, form)
        on.close()
      }
    >
      <SpotFields draft={edit @draft} study={study} number={spot.number}/>
      <drafts.Autosave name="spot"/>
      <FormButtons label="Save" on.cancel={on.close()}/>
    </form>
  </dialog.AlertDialog>
}

view SpotFields(edit draft: Draft<Details>, study: Study, number: Int? = none) {
  fn move_to(point: (Int, Int)) {
    @draft.across.set(Thousandths.of(point.0) else return)
    @draft.down.set(Thousandths.of(point.1) else return)
  }

  <div class="spot-fields">
    <ZoomablePhoto painting={study.painting} on.point={move_to(value)}>
      for other in study.spots if other.number != number {
        <Placed across={other.details.across} down={other.details.down}>
          <span class="pin other">"{other.number}"</span>
        </Placed>
      }
      <Placed across={@draft.across.value() else 0} down={@draft.down.value() else 0}>
        <span class="crosshair"></span>
      </Placed>
    </ZoomablePhoto>
    <div class="stack">
      <Field
        label="Description"
        value={edit @draft.description}
        placeholder="Blue of the sky"
        required
        autocomplete="off"
        autofocus
      />
      <p class="muted">
        "Click the place on the picture, or use the sliders. Zoom in to be exact."
      </p>
      <Field label="From the left" type="range" min="0" max="1000" value={edit @draft.across}/>
      <Field label="From the top" type="range" min="0" max="1000" value={edit @draft.down}/>
    </div>
  </div>
}
