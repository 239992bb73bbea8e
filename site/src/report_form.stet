// The dialog in which an analyst reports a measurement. marking.stet has its periodic table, and
// worksheet.stet its draft.
import calls
import drafts
import editing { Draft }
import widgets/dialog
import ../../share/instruments { Instrument }
import ../../share/strata { Observation }
import ../../src/findings { RecordedMeasurement, Measurement, Reports }
import ../../src/studies { Spot, Study }
import ./layout { FormButtons }
import ./marking { Marking, MarkingFields, own_observations }
import ./target { Target }
import ./worksheet { Worksheet }

// An analyst tends to stay at one instrument from spot to spot.
var last_instrument = Instrument.xrf

pub const draft_name = "measurement"

pub view ReportDialog(
  study: Study,
  spot: Spot,
  viewed: Int?,
  measurements: List<RecordedMeasurement>,
  on.close,
) {
  var known = spot  // as it was when this opened, or when they were last told of a change
  var first_target = Target(spot, viewed)
  var draft = Draft<Worksheet>.blank().preset((edit new) => new.instrument.set(:xrf))
  live layers = @known.layers + spot.layers
  live offered = Marking { instrument: @last_instrument, target: @first_target }
  live shown = worksheet.shown(@draft, @offered)
  live instrument = @shown.instrument
  live own = own_observations(measurements, @instrument)

  fn enter(marking: Marking) { worksheet.keep(edit @draft, marking) }

  fn send(sheet: Worksheet) {
    sent = copy @shown
    measurement = measurement_of(sent, @own, sheet)
    match await report(study.painting.id, spot.number, measurement, sent.target) {
      :saved => @last_instrument = measurement.instrument
      :target_changed(now) => {
        // The next try should go by just what they've been told.
        @known = now
        enter(Marking { ..@shown, target: sent.target.updated(now) })
        fail calls.invalid(sent.target.what_changed(now))
      }
    }
  }

  <dialog.AlertDialog aria-label="Your measurement" class="roomy" on.close={on.close()}>
    <h2>"Your findings at spot {spot.number}"</h2>
    <form
      edits={edit @draft}
      key={spot.number}
      on.submit={
        await send(form)
        form.reset()
        on.close()
      }
    >
      <MarkingFields
        study={study}
        spot={spot}
        marking={@shown}
        own={@own}
        on.gesture={enter(@shown.after(value, @own, @layers))}
      />
      <div>
        <input
          value={edit @draft.note}
          on.input={enter(@shown)}
          aria-label="Note"
          placeholder="Note (optional)"
          autocomplete="off"
        />
      </div>
      <drafts.Autosave name={draft_name}/>
      <FormButtons label="Report" on.cancel={on.close()}/>
    </form>
  </dialog.AlertDialog>
}

// The server refuses a repeat, so those are left out.
fn measurement_of(marking: Marking, own: [Observation], sheet: Worksheet) -> Measurement {
  (marked, repeats) = (marking.reports(own), marking.already_reported(own))
  if marked.is_empty() { fail calls.invalid("Mark at least one element.") }
  reports = Reports.of(marked.filter(it => not repeats.has(it)))
    else fail calls.invalid("You've already reported all of that.")
  Measurement { instrument: sheet.instrument, reports, note: sheet.note, layer: marking.layer() }
}

// `target_changed` has the spot as it is now, since the screen may be behind.
type Answer = saved | target_changed(Spot)

// Any other refusal is a failure.
fn report(painting_id: Str, number: Int, measurement: Measurement, target: Target) -> Answer {
  await Server.findings.report(painting_id, number, measurement, target.revisions()) catch refusal {
    if refusal.code != "target_changed" and refusal.kind is not :not_found { fail refusal }
    spots = (await Server.studies.one(painting_id)).spots
    return :target_changed(spots.first_where(it => it.number == number) else fail refusal)
  }

  :saved
}
