// What needs someone's attention at a spot.
import icons { Icon }
import ../../share/elements { Element }
import ../../share/reasoning { Outcome, Report }
import ../../share/strata { Observation }
import ../../src/findings { Batch }
import ../../src/paintings
import ../../src/studies { Spot, Study }
import ./paint { heaviest_first, names_of }
import ./stack { in_layer }

pub view Flags(study: Study, reports: List<Report>, testimony: List<Testimony>, is_senior: Bool) {
  for element in heaviest_first(reasoning.unexplained(reports, study.candidates)) key element {
    <Unexplained
      element={element}
      study={study}
      reports={reports}
      testimony={testimony}
      is_senior={is_senior}
    />
  }
  for element in heaviest_first(reasoning.elements_with(reports, :undecided)) key element {
    <div class="alert warning">
      <Icon name={icons.scale}/>
      <div>
        <strong>"{element.title()} is undecided"</strong>
        <p>
          "Found by {witnesses(testimony, element, :found)}, but absent for {witnesses(testimony, element, :absent)}. It rules nothing out while they disagree."
        </p>
      </div>
    </div>
  }
}

view Unexplained(
  element: Element,
  study: Study,
  reports: List<Report>,
  testimony: List<Testimony>,
  is_senior: Bool,
) {
  // The element is unexplained, so any candidate that contains it has been ruled out.
  live ruled_out = study.candidates.filter(pigment => pigment.elements.has(element))
  live set_aside = reasoning.explanations(reports, study.set_aside, element)

  <div class="alert danger">
    <Icon name={icons.flag}/>
    <div>
      <strong>
        "{element.title()} was found{places(testimony, [element], :found)}, but no candidate explains it"
      </strong>
      for pigment in @ruled_out {
        missing = reasoning.missing_elements(reports, pigment)
        <p>
          "{pigment.name} contains it, but is ruled out by the absence of {names_of(missing)}{places(testimony, missing, :absent)}."
        </p>
      }
      for pigment in @set_aside {
        <p>
          "{pigment.name} could explain it, but was set aside for this painting. "
          if is_senior and not study.painting.is_archived {
            <button
              class="link"
              on.click={await Server.paintings.set_candidate(pigment.id, study.painting.id, true)}
            >
              "Make {pigment.name} a candidate"
            </button>
          }
        </p>
      }
      if @ruled_out.is_empty() and @set_aside.is_empty() {
        <p>
          "It may come from a filler, the ground, or a pigment that isn't among the candidates."
        </p>
      }
    </div>
  </div>
}

// A finding, with who reported it. `place` is what `in_layer` gives.
pub data Testimony { report: Report, witness: Text, place: Text }

// Returns the findings that stand and bear on a layer, or on the whole spot, oldest first.
pub fn testimony_on(spot: Spot, batches: [Batch], layer: Int?) -> List<Testimony> {
  bearing = Set.of(strata.bearing_on(spot.observations, layer))
  var all = List<Testimony>()
  for _, batch in reverse batches {
    for finding in batch.findings {
      said = Observation { layer: batch.layer, element: finding.element, outcome: finding.outcome }
      if finding.withdrawn_at is not none or not bearing.has(said) { continue }
      witness = "{batch.analyst} ({batch.instrument.title})"
      all.push(Testimony { report: said.report(), witness, place: in_layer(spot, batch.layer) })
    }
  }

  all
}

// Lists those who are on one side of a dispute.
pub fn witnesses(testimony: [Testimony], element: Element, outcome: Outcome) -> Text {
  agreeing = testimony.filter(it => it.report == Report { element, outcome })
  agreeing.map(it => "{it.witness}{it.place}").join(" and ")
}

// Lists where that was reported of any of the elements, as in " in Paint and in Ground".
fn places(testimony: [Testimony], elements: [Element], outcome: Outcome) -> Text {
  agreeing =
    testimony.filter(it => elements.has(it.report.element) and it.report.outcome == outcome)
  Set.of(agreeing.map(it => copy it.place)).into_list().join(" and")
}
