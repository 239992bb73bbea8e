// The dialog in which an analyst reports a measurement, by marking elements on a periodic table.
import calls
import drafts
import editing { Draft }
import widgets/dialog
import ../../share/elements { Element }
import ../../share/instruments { Instrument }
import ../../share/marks { Marks }
import ../../share/pigment { Pigment }
import ../../share/reasoning { Outcome, Report }
import ../../share/strata { Observation, observed_in }
import ../../src/findings { Batch, Measurement, Reports }
import ../../src/state { Note }
import ../../src/studies { Layer, Spot, Study }
import ./layout { FormButtons }
import ./paint { PeriodicTable, names_of, outcome_title }
import ./places { in_layer }
import ./target { Target }

// An analyst tends to stay at one instrument from spot to spot.
var last_instrument = Instrument.xrf

pub const draft_name = "measurement"

// The first entry sets `instrument` and `target` to what the dialog shows. As presets, they would
// hold back a draft whenever the page had come to offer another instrument or layer.
data Worksheet {
  instrument: Instrument,
  brush: Outcome = :found,
  marks: Marks,
  note: Note,
  target: Target? = none,
}

pub view ReportDialog(study: Study, spot: Spot, viewed: Int?, batches: List<Batch>, on.close) {
  var known = spot  // as it was when this opened, or when they were last told of a change
  var first_target = Target(spot, viewed)
  var draft = Draft<Worksheet>.blank().preset((edit new) => new.instrument.set(:xrf))
  live instrument = if @draft.target.is_on() {
    @draft.instrument.value() else panic("the list has only instruments")
  } else {
    @last_instrument
  }

  live brush = @draft.brush.value() else panic("the buttons set only outcomes")
  live marks = @draft.marks.value() else panic("marks are always whole")
  live target = @draft.target.value() else @first_target
  live layer = @target.layer?.number
  live usual = (study.candidates + study.set_aside).flat_map(pigment => copy pigment.elements)
  live own = own_observations(batches, @instrument)
  live marked = @marks.reports(@instrument, @layer, @own)
  live own_here = @own.filter(it => it.layer == @layer).map(it => it.report())

  // The server refuses a repeat, so those are left out.
  live fresh = @marked.filter(report => not @own_here.has(report))

  fn keep_as_shown() {
    @draft.instrument.set(@instrument)
    @draft.target.set(copy @target)
  }

  fn choose(chosen: Int?) {
    keep_as_shown()
    as_known = (@known.layers + spot.layers).first_where(it => it.number == chosen)
    @draft.target.set(Target { ..@target, layer: as_known })
  }

  fn mark(element: Element) {
    report = Report { element, outcome: @brush }
    var changed = copy @marks
    changed.clear(element)
    if not @marked.has(report) { changed.by_hand.push(report) }
    @draft.marks.set(changed)
    keep_as_shown()
  }

  fn mark_the_rest() {
    @draft.marks.rest.set(Element.all.filter(element => @usual.has(element)))
    keep_as_shown()
  }

  fn send(sheet: Worksheet) {
    if @marked.is_empty() { fail calls.invalid("Mark at least one element.") }
    reports = Reports.of(@fresh) else fail calls.invalid("You've already reported all of that.")
    measurement = Measurement {
      instrument: sheet.instrument,
      reports,
      note: sheet.note,
      layer: @layer,
    }

    sent = copy @target
    await Server.findings.report(
      study.painting.id,
      spot.number,
      measurement,
      sent.revisions(),
    ) catch refusal {
      if refusal.code != "target_changed" and refusal.kind is not :not_found { fail refusal }

      // The screen may be behind, and the next try should go by just what they've been told.
      spots = (await Server.studies.one(study.painting.id)).spots
      now = spots.first_where(it => it.number == spot.number) else fail refusal
      @known = now
      @draft.target.set(sent.updated(now))
      fail calls.invalid(sent.what_changed(now))
    }

    @last_instrument = sheet.instrument
  }

  <dialog.AlertDialog aria-label="Your measurement" class="roomy" on.close={on.close()}>
    <h2>"Your findings at spot {spot.number}"</h2>
    <form
      edits={edit @draft}
      key={spot.number}
      on.submit={
        await send(form)
        form.reset()
        on.close()
      }
    >
      <div class="tools">
        if not spot.layers.is_empty() or @layer is not none {
          <LayerField spot={spot} chosen={@target.layer} on.choose={choose(value)}/>
        }
        <label>
          "Instrument"
          <select
            value={@instrument}
            on.change={
              keep_as_shown()
              @draft.instrument.set(value)
            }
          >
            for choice in Instrument.all key choice {
              <option value={choice}>{choice.title}</option>
            }
          </select>
        </label>
        <Brushes
          brush={@brush}
          on.choose={
            keep_as_shown()
            @draft.brush.set(value)
          }
        />
        <button
          type="button"
          class="end"
          data-tip="Marks the library's other elements absent, or not testable if they're too light for this instrument"
          on.click={mark_the_rest()}
        >
          "Mark the rest absent"
        </button>
      </div>
      <PeriodicTable usual={@usual}>
        view tile(element) {
          <Tile
            element={element}
            outcome={@marked.first_where(it => it.element == element)?.outcome}
            on.click={mark(element)}
          />
        }
      </PeriodicTable>
      if @layer is not none and not spot.layers.any(it => it.number == @layer) {
        <p class="warning" role="status">"Choose another layer, or the whole spot."</p>
      } else {
        <Preview
          instrument={@instrument}
          marks={@marked}
          own={@own_here}
          spot={spot}
          layer={@layer}
          candidates={study.candidates}
        />
      }
      <div>
        <input
          value={edit @draft.note}
          on.input={keep_as_shown()}
          aria-label="Note"
          placeholder="Note (optional)"
          autocomplete="off"
        />
      </div>
      <drafts.Autosave name={draft_name}/>
      <FormButtons label="Report" on.cancel={on.close()}/>
    </form>
  </dialog.AlertDialog>
}

// Returns what this person has already reported here from the instrument, and hasn't withdrawn.
fn own_observations(batches: [Batch], used: Instrument) -> List<Observation> {
  batches.filter(batch => batch.is_own and batch.instrument == used).flat_map(batch => {
    standing = batch.findings.filter(it => it.withdrawn_at is none)
    standing.map(it => Observation { layer: batch.layer, element: it.element, outcome: it.outcome })
  })
}

// A layer that has been removed is listed for as long as it's chosen.
view LayerField(spot: Spot, chosen: Layer?, on.choose: Int?) {
  <label class="layer">
    "Layer"
    <select value={chosen?.number} on.change={on.choose(value)}>
      <option value="">"Whole spot"</option>
      for layer in spot.layers { <option value={layer.number}>{layer.name}</option> }
      if chosen is some(gone) and not spot.layers.any(it => it.number == gone.number) {
        <option value={gone.number}>"{gone.name} (removed)"</option>
      }
    </select>
  </label>
}

view Brushes(brush: Outcome, on.choose: Outcome) {
  <div class="brushes">
    <span>"Click elements to mark them"</span>
    <div class="segmented" role="group" aria-label="Mark elements as">
      for outcome in Outcome.all key outcome {
        <button type="button" aria-pressed={brush == outcome} on.click={on.choose(outcome)}>
          <span class="tile {outcome.name}"></span>{outcome_title(outcome)}
        </button>
      }
    </div>
  </div>
}

view Tile(element: Element, outcome: Outcome?, on.click) {
  live label = if outcome is some(marked) {
    "{element.title()}: {outcome_title(marked)}"
  } else {
    element.title()
  }

  <button
    type="button"
    class="tile"
    class.found={outcome == :found}
    class.absent={outcome == :absent}
    class.not_testable={outcome == :not_testable}
    aria-label={@label}
    data-tip={@label}
    on.click={on.click()}
  >
    {element.symbol}
  </button>
}

// Says what the marks would change, so that a slip is noticed before it rules anything out.
view Preview(
  instrument: Instrument,
  marks: List<Report>,
  own: List<Report>,
  spot: Spot,
  layer: Int?,
  candidates: List<Pigment>,
) {
  live standing = strata.reports_for(spot.observations, layer)
  live bearing = strata.bearing_on(spot.observations + observed_in(layer, marks), layer)
  live after = @bearing.map(it => it.report())
  live disputed = marks.map(it => it.element).filter(element => {
    reasoning.verdict(@after, element) is :undecided
      and reasoning.verdict(@standing, element) is not :undecided
  })

  live opposed = @bearing.filter(
    it => @disputed.has(it.element)
      and it.outcome is not :not_testable
      and not marks.has(it.report())
  )
  live other_side = Set.of(@opposed.map(it => in_layer(spot, it.layer))).into_list().join(" and")
  live repeats = marks.filter(it => own.has(it)).map(it => it.element)
  live too_light = marks.filter(it => it.outcome is :absent and not instrument.can_see(it.element))

  <div class="preview" role="status">
    <p>
      "{marks.size.with_noun("element", "elements")} marked, which would leave "
      <strong>"{reasoning.remaining(@after, candidates).size} of {candidates.size}"</strong>
      " pigments possible{in_layer(spot, layer)}."
    </p>
    if not @repeats.is_empty() {
      <p class="muted">
        "Your earlier result for {names_of(@repeats)} stands, and won't be repeated."
      </p>
    }
    if not @disputed.is_empty() {
      <p class="warning">
        "This opposes an earlier finding{@other_side}, and would leave {names_of(@disputed)} undecided."
      </p>
    }
    if not @too_light.is_empty() {
      <p class="warning">
        "{instrument.title} can't usually detect {names_of(@too_light.map(it => it.element))}. Did you mean “not testable”?"
      </p>
    }
  </div>
}
