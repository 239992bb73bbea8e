// The dialog in which an analyst reports a measurement, by marking elements on a periodic table.
import calls
import drafts
import editing { Draft }
import widgets/dialog
import ../../share/elements { Element }
import ../../share/instruments { Instrument }
import ../../share/marks { Marks }
import ../../share/pigment { Pigment }
import ../../share/reasoning { Outcome, Report }
import ../../share/strata
import ../../src/findings { Batch, Measurement, Reports }
import ../../src/state { Note }
import ../../src/studies { Spot, Study }
import ./layout { FormButtons }
import ./paint { PeriodicTable, names_of, outcome_title }

// An analyst tends to stay at one instrument from spot to spot.
var last_instrument = Instrument.xrf

pub const draft_name = "measurement"

data Worksheet { instrument: Instrument, marks: Marks, note: Note }

pub view ReportDialog(study: Study, spot: Spot, batches: List<Batch>, on.close) {
  var brush = Outcome.found
  var draft = Draft<Worksheet>.blank().preset((edit new) => new.instrument.set(@last_instrument))
  live instrument = @draft.instrument.value() else panic("the list has only instruments")
  live marks = @draft.marks.value() else panic("marks are always whole")
  live usual = (study.candidates + study.set_aside).flat_map(pigment => copy pigment.elements)
  live own = own_reports(batches, @instrument)
  live marked = @marks.reports(@instrument, @own)

  // The server refuses a repeat, so those are left out.
  live fresh = @marked.filter(report => not @own.has(report))

  fn mark(element: Element) {
    report = Report { element, outcome: @brush }
    var changed = copy @marks
    changed.clear(element)
    if not @marked.has(report) { changed.by_hand.push(report) }
    @draft.marks.set(changed)
  }

  fn mark_the_rest() {
    @draft.marks.rest.set(Element.all.filter(element => @usual.has(element)))
  }

  fn send(sheet: Worksheet) {
    if @marked.is_empty() { fail calls.invalid("Mark at least one element.") }
    reports = Reports.of(@fresh) else fail calls.invalid("You've already reported all of that.")
    measurement = Measurement { instrument: sheet.instrument, reports, note: sheet.note }
    await Server.findings.report(study.painting.id, spot.number, measurement)
    @last_instrument = sheet.instrument
  }

  <dialog.AlertDialog aria-label="Your measurement" class="roomy" on.close={on.close()}>
    <h2>"Your findings at spot {spot.number}"</h2>
    <form
      edits={edit @draft}
      key={spot.number}
      on.submit={
        await send(form)
        form.reset()
        on.close()
      }
    >
      <div class="tools">
        <label>
          "Instrument"
          <select value={edit @draft.instrument}>
            for choice in Instrument.all key choice {
              <option value={choice}>{choice.title}</option>
            }
          </select>
        </label>
        <Brushes brush={edit @brush}/>
        <button
          type="button"
          class="end"
          data-tip="Marks the library's other elements absent, or not testable if they're too light for this instrument"
          on.click={mark_the_rest()}
        >
          "Mark the rest absent"
        </button>
      </div>
      <PeriodicTable usual={@usual}>
        view tile(element) {
          <Tile
            element={element}
            outcome={@marked.first_where(it => it.element == element)?.outcome}
            on.click={mark(element)}
          />
        }
      </PeriodicTable>
      <Preview
        instrument={@instrument}
        marks={@marked}
        own={@own}
        standing={strata.reports_for(spot.observations, none)}
        candidates={study.candidates}
      />
      <div>
        <input
          value={edit @draft.note}
          aria-label="Note"
          placeholder="Note (optional)"
          autocomplete="off"
        />
      </div>
      <drafts.Autosave name={draft_name}/>
      <FormButtons label="Report" on.cancel={on.close()}/>
    </form>
  </dialog.AlertDialog>
}

// Returns what this person has already reported here from the instrument, and hasn't withdrawn.
fn own_reports(batches: [Batch], used: Instrument) -> List<Report> {
  own = batches.filter(batch => batch.is_own and batch.instrument == used)
  standing = own.flat_map(batch => batch.findings.filter(it => it.withdrawn_at is none))
  standing.map(it => Report { element: it.element, outcome: it.outcome })
}

view Brushes(edit brush: Outcome) {
  <div class="brushes">
    <span>"Click elements to mark them"</span>
    <div class="segmented" role="group" aria-label="Mark elements as">
      for outcome in Outcome.all key outcome {
        <button type="button" aria-pressed={@brush == outcome} on.click={@brush = outcome}>
          <span class="tile {outcome.name}"></span>{outcome_title(outcome)}
        </button>
      }
    </div>
  </div>
}

view Tile(element: Element, outcome: Outcome?, on.click) {
  live label = if outcome is some(marked) {
    "{element.title()}: {outcome_title(marked)}"
  } else {
    element.title()
  }

  <button
    type="button"
    class="tile"
    class.found={outcome == :found}
    class.absent={outcome == :absent}
    class.not_testable={outcome == :not_testable}
    aria-label={@label}
    data-tip={@label}
    on.click={on.click()}
  >
    {element.symbol}
  </button>
}

// Says what the marks would change, so that a slip is noticed before it rules anything out.
view Preview(
  instrument: Instrument,
  marks: List<Report>,
  own: List<Report>,
  standing: List<Report>,
  candidates: List<Pigment>,
) {
  live after = standing + marks
  live disputed = marks.map(it => it.element).filter(element => {
    reasoning.verdict(@after, element) is :undecided
      and reasoning.verdict(standing, element) is not :undecided
  })

  live repeats = marks.filter(it => own.has(it)).map(it => it.element)
  live too_light = marks.filter(it => it.outcome is :absent and not instrument.can_see(it.element))

  <div class="preview" role="status">
    <p>
      "{marks.size.with_noun("element", "elements")} marked, which would leave "
      <strong>"{reasoning.remaining(@after, candidates).size} of {candidates.size}"</strong>
      " pigments possible."
    </p>
    if not @repeats.is_empty() {
      <p class="muted">
        "Your earlier result for {names_of(@repeats)} stands, and won't be repeated."
      </p>
    }
    if not @disputed.is_empty() {
      <p class="warning">
        "This opposes an earlier finding, and would leave {names_of(@disputed)} undecided."
      </p>
    }
    if not @too_light.is_empty() {
      <p class="warning">
        "{instrument.title} can't usually detect {names_of(@too_light.map(it => it.element))}. Did you mean “not testable”?"
      </p>
    }
  </div>
}
