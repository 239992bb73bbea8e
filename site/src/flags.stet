// What needs someone's attention at a spot.
import icons { Icon }
import ../../share/conclusions { Conclusions }
import ../../share/elements { Element }
import ../../share/pigment { Pigment }
import ../../share/reasoning { Outcome, Report }
import ../../share/strata { Observation }
import ../../src/findings { Finding, RecordedMeasurement }
import ../../src/paintings
import ../../src/studies { Spot, Study }
import ./paint { heaviest_first, names_of }
import ./places { in_layer }

pub view Flags(
  study: Study,
  spot: Spot,
  concluded: Conclusions,
  testimony: List<Testimony>,
  is_senior: Bool,
) {
  for element in heaviest_first(concluded.flagged) key element {
    <Unexplained
      element={element}
      study={study}
      spot={spot}
      viewed={concluded.layer}
      is_senior={is_senior}
    />
  }
  for element in heaviest_first(concluded.elements_with(:undecided)) key element {
    <div class="alert warning">
      <Icon name={icons.scale}/>
      <div>
        <strong>"{element.title()} is undecided"</strong>
        <p>
          "Found by {witnesses(testimony, element, :found)}, but absent for {witnesses(testimony, element, :absent)}. It rules nothing out while they disagree."
        </p>
      </div>
    </div>
  }
}

// The findings that bear on a layer, or on the whole spot.
data Grounds { observations: List<Observation>, reports: List<Report> }

fn Grounds.new(spot: Spot, layer: Int?) -> Grounds {
  observations = strata.bearing_on(spot.observations, layer)
  Grounds { reports: observations.map(it => it.report()), observations }
}

// The whole spot's flag goes by the layers in which its element is found, if there are any.
fn grounds_for_flag(spot: Spot, viewed: Int?, element: Element) -> List<Grounds> {
  if viewed is not none { return [Grounds(spot, viewed)] }
  layers = spot.layers.map(layer => Grounds(spot, layer.number))
  holders = layers.filter(it => reasoning.verdict(it.reports, element) is :found)
  if holders.is_empty() { [Grounds(spot, none)] } else { holders }
}

// Lists where that was reported of any of the elements, as in " in Paint and in Ground".
fn Grounds.places(self, spot: Spot, elements: [Element], outcome: Outcome) -> Text {
  agreeing = @observations.filter(it => elements.has(it.element) and it.outcome == outcome)
  Set.of(agreeing.map(it => in_layer(spot, it.layer))).into_list().join(" and")
}

// Says what rules a pigment out, as in "of sulfur in Paint".
fn Grounds.absences(self, spot: Spot, pigment: Pigment) -> Text {
  missing = reasoning.missing_elements(@reports, pigment)
  "of {names_of(missing)}{@places(spot, missing, :absent)}"
}

view Unexplained(element: Element, study: Study, spot: Spot, viewed: Int?, is_senior: Bool) {
  live grounds = grounds_for_flag(spot, viewed, element)
  live found_in = @grounds.map(it => it.places(spot, [element], :found)).join(" and")

  // The element is unexplained there, so any candidate that contains it has been ruled out.
  live ruled_out = study.candidates.filter(pigment => pigment.elements.has(element))
  live set_aside = study.set_aside.filter(pigment => {
    pigment.elements.has(element) and @grounds.any(it => reasoning.is_possible(it.reports, pigment))
  })

  <div class="alert danger">
    <Icon name={icons.flag}/>
    <div>
      <strong>"{element.title()} was found{@found_in}, but no candidate explains it"</strong>
      for pigment in @ruled_out {
        reasons = Set.of(@grounds.map(it => it.absences(spot, pigment))).into_list().join(" and ")
        <p>"{pigment.name} contains it, but is ruled out by the absence {reasons}."</p>
      }
      for pigment in @set_aside {
        <p>
          "{pigment.name} could explain it, but was set aside for this painting. "
          if is_senior and not study.painting.is_archived {
            <button
              class="link"
              on.click={await Server.paintings.set_candidate(pigment.id, study.painting.id, true)}
            >
              "Make {pigment.name} a candidate"
            </button>
          }
        </p>
      }
      if @ruled_out.is_empty() and @set_aside.is_empty() {
        <p>
          "It may come from a filler, the ground, or a pigment that isn't among the candidates."
        </p>
      }
    </div>
  </div>
}

// A finding, with who reported it. `place` is what `in_layer` gives.
pub data Testimony { report: Report, witness: Text, place: Text }

// Returns the findings that stand and bear on a layer, or on the whole spot, oldest first.
pub fn testimony_on(
  spot: Spot,
  measurements: [RecordedMeasurement],
  layer: Int?,
) -> List<Testimony> {
  bearing = Set.of(strata.bearing_on(spot.observations, layer))
  var all = List<Testimony>()
  for _, measurement in reverse measurements {
    for finding in measurement.findings {
      Finding { element, outcome, withdrawn_at, .. } = finding
      said = Observation { layer: measurement.layer, element, outcome }
      if withdrawn_at is not none or not bearing.has(said) { continue }
      witness = "{measurement.analyst} ({measurement.instrument.title})"
      all.push(Testimony { report: said.report(), witness, place: in_layer(spot, said.layer) })
    }
  }

  all
}

// Lists those who are on one side of a dispute.
pub fn witnesses(testimony: [Testimony], element: Element, outcome: Outcome) -> Text {
  agreeing = testimony.filter(it => it.report == Report { element, outcome })
  agreeing.map(it => "{it.witness}{it.place}").join(" and ")
}
