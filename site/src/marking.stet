// How an analyst marks elements on a periodic table, and is told what that would change.
import ../../share/elements { Element }
import ../../share/instruments { Instrument }
import ../../share/marks { Marks }
import ../../share/pigment { Pigment }
import ../../share/reasoning { Outcome, Report }
import ../../share/strata { Observation, observed_in }
import ../../src/findings { RecordedMeasurement }
import ../../src/studies { Layer, Spot, Study }
import ./paint { PeriodicTable, names_of, outcome_title }
import ./places { in_layer }
import ./target { Target }

// All that the report dialog shows, apart from its note. `brush` is what a click marks a tile as.
pub data Marking {
  instrument: Instrument,
  target: Target,
  brush: Outcome = :found,
  marks: Marks = Marks {},
}

pub fn Marking.layer(self) -> Int? { @target.layer?.number }

// Returns what this person has already reported here from the instrument, and hasn't withdrawn.
pub fn own_observations(recorded: [RecordedMeasurement], used: Instrument) -> List<Observation> {
  recorded.filter(it => it.is_own and it.instrument == used).flat_map(own => {
    standing = own.findings.filter(it => it.withdrawn_at is none)
    standing.map(it => Observation { layer: own.layer, element: it.element, outcome: it.outcome })
  })
}

// Here and below, `own` is what `own_observations` gives for the marking's instrument.
pub fn Marking.reports(self, own: [Observation]) -> List<Report> {
  @marks.reports(@instrument, @layer(), own)
}

// Returns what it would be a repeat to report.
pub fn Marking.already_reported(self, own: [Observation]) -> List<Report> {
  own.filter(it => it.layer == @layer()).map(it => it.report())
}

pub type Gesture =
  | choose_layer(Int?)
  | choose_instrument(Instrument)
  | choose_brush(Outcome)
  | click(Element)
  | mark_the_rest(List<Element>)

// A layer that's chosen is taken to be as it first appears in `layers`.
pub fn Marking.after(self, gesture: Gesture, own: [Observation], layers: [Layer]) -> Marking {
  var next = copy self
  match gesture {
    :choose_layer(number) => next.target.layer = layers.first_where(it => it.number == number)
    :choose_instrument(instrument) => next.instrument = instrument
    :choose_brush(brush) => next.brush = brush
    :click(element) => {
      report = Report { element, outcome: @brush }
      next.marks.clear(element)
      if not @reports(own).has(report) { next.marks.by_hand.push(report) }
    }
    :mark_the_rest(elements) => next.marks.rest = elements
  }

  next
}

pub view MarkingFields(
  study: Study,
  spot: Spot,
  marking: Marking,
  own: List<Observation>,
  on.gesture: Gesture,
) {
  live usual = (study.candidates + study.set_aside).flat_map(pigment => copy pigment.elements)
  live layer = marking.layer()
  live marked = marking.reports(own)

  <div class="tools">
    if not spot.layers.is_empty() or @layer is not none {
      <LayerField
        spot={spot}
        chosen={marking.target.layer}
        on.choose={on.gesture(:choose_layer(value))}
      />
    }
    <label>
      "Instrument"
      <select value={marking.instrument} on.change={on.gesture(:choose_instrument(value))}>
        for choice in Instrument.all key choice {
          <option value={choice}>{choice.title}</option>
        }
      </select>
    </label>
    <Brushes brush={marking.brush} on.choose={on.gesture(:choose_brush(value))}/>
    <button
      type="button"
      class="end"
      data-tip="Marks the library's other elements absent, or not testable if they're too light for this instrument"
      on.click={on.gesture(:mark_the_rest(Element.all.filter(element => @usual.has(element))))}
    >
      "Mark the rest absent"
    </button>
  </div>
  <PeriodicTable usual={@usual}>
    view tile(element) {
      <Tile
        element={element}
        outcome={@marked.first_where(it => it.element == element)?.outcome}
        on.click={on.gesture(:click(element))}
      />
    }
  </PeriodicTable>
  if @layer is not none and not spot.layers.any(it => it.number == @layer) {
    <p class="warning" role="status">"Choose another layer, or the whole spot."</p>
  } else {
    <Preview
      instrument={marking.instrument}
      marks={@marked}
      own={marking.already_reported(own)}
      spot={spot}
      layer={@layer}
      candidates={study.candidates}
    />
  }
}

// A layer that has been removed is listed for as long as it's chosen.
view LayerField(spot: Spot, chosen: Layer?, on.choose: Int?) {
  <label class="layer">
    "Layer"
    <select value={chosen?.number} on.change={on.choose(value)}>
      <option value="">"Whole spot"</option>
      for layer in spot.layers { <option value={layer.number}>{layer.name}</option> }
      if chosen is some(gone) and not spot.layers.any(it => it.number == gone.number) {
        <option value={gone.number}>"{gone.name} (removed)"</option>
      }
    </select>
  </label>
}

view Brushes(brush: Outcome, on.choose: Outcome) {
  <div class="brushes">
    <span>"Click elements to mark them"</span>
    <div class="segmented" role="group" aria-label="Mark elements as">
      for outcome in Outcome.all key outcome {
        <button type="button" aria-pressed={brush == outcome} on.click={on.choose(outcome)}>
          <span class="tile {outcome.name}"></span>{outcome_title(outcome)}
        </button>
      }
    </div>
  </div>
}

view Tile(element: Element, outcome: Outcome?, on.click) {
  live label = if outcome is some(marked) {
    "{element.title()}: {outcome_title(marked)}"
  } else {
    element.title()
  }

  <button
    type="button"
    class="tile"
    class.found={outcome == :found}
    class.absent={outcome == :absent}
    class.not_testable={outcome == :not_testable}
    aria-label={@label}
    data-tip={@label}
    on.click={on.click()}
  >
    {element.symbol}
  </button>
}

// Says what the marks would change, so that a slip is noticed before it rules anything out.
view Preview(
  instrument: Instrument,
  marks: List<Report>,
  own: List<Report>,
  spot: Spot,
  layer: Int?,
  candidates: List<Pigment>,
) {
  live standing = strata.reports_for(spot.observations, layer)
  live bearing = strata.bearing_on(spot.observations + observed_in(layer, marks), layer)
  live after = @bearing.map(it => it.report())
  live disputed = marks.map(it => it.element).filter(element => {
    reasoning.verdict(@after, element) is :undecided
      and reasoning.verdict(@standing, element) is not :undecided
  })

  live opposed = @bearing.filter(
    it => @disputed.has(it.element)
      and it.outcome is not :not_testable
      and not marks.has(it.report())
  )
  live other_side = Set.of(@opposed.map(it => in_layer(spot, it.layer))).into_list().join(" and")
  live repeats = marks.filter(it => own.has(it)).map(it => it.element)
  live too_light = marks.filter(it => it.outcome is :absent and not instrument.can_see(it.element))

  <div class="preview" role="status">
    <p>
      "{marks.size.with_noun("element", "elements")} marked, which would leave "
      <strong>"{reasoning.remaining(@after, candidates).size} of {candidates.size}"</strong>
      " pigments possible{in_layer(spot, layer)}."
    </p>
    if not @repeats.is_empty() {
      <p class="muted">
        "Your earlier result for {names_of(@repeats)} stands, and won't be repeated."
      </p>
    }
    if not @disputed.is_empty() {
      <p class="warning">
        "This opposes an earlier finding{@other_side}, and would leave {names_of(@disputed)} undecided."
      </p>
    }
    if not @too_light.is_empty() {
      <p class="warning">
        "{instrument.title} can't usually detect {names_of(@too_light.map(it => it.element))}. Did you mean “not testable”?"
      </p>
    }
  </div>
}
