// What needs someone's attention at a spot.
import icons { Icon }
import ../../share/elements { Element }
import ../../share/reasoning { Outcome, Report }
import ../../src/findings { Batch }
import ../../src/paintings
import ../../src/studies { Study }
import ./paint { heaviest_first, names_of }

pub view Flags(study: Study, reports: List<Report>, batches: List<Batch>, is_senior: Bool) {
  for element in heaviest_first(reasoning.unexplained(reports, study.candidates)) key element {
    <Unexplained element={element} study={study} reports={reports} is_senior={is_senior}/>
  }
  for element in heaviest_first(reasoning.elements_with(reports, :undecided)) key element {
    <div class="alert warning">
      <Icon name={icons.scale}/>
      <div>
        <strong>"{element.title()} is undecided"</strong>
        <p>
          "Found by {witnesses(batches, element, :found)}, but absent for {witnesses(batches, element, :absent)}. It rules nothing out while they disagree."
        </p>
      </div>
    </div>
  }
}

view Unexplained(element: Element, study: Study, reports: List<Report>, is_senior: Bool) {
  // The element is unexplained, so any candidate that contains it has been ruled out.
  live ruled_out = study.candidates.filter(pigment => pigment.elements.has(element))
  live set_aside = reasoning.explanations(reports, study.set_aside, element)

  <div class="alert danger">
    <Icon name={icons.flag}/>
    <div>
      <strong>"{element.title()} was found, but no candidate explains it"</strong>
      for pigment in @ruled_out {
        <p>
          "{pigment.name} contains it, but is ruled out by the absence of {names_of(reasoning.missing_elements(reports, pigment))}."
        </p>
      }
      for pigment in @set_aside {
        <p>
          "{pigment.name} could explain it, but was set aside for this painting. "
          if is_senior and not study.painting.is_archived {
            <button
              class="link"
              on.click={await Server.paintings.set_candidate(pigment.id, study.painting.id, true)}
            >
              "Make {pigment.name} a candidate"
            </button>
          }
        </p>
      }
      if @ruled_out.is_empty() and @set_aside.is_empty() {
        <p>
          "It may come from a filler, the ground, or a pigment that isn't among the candidates."
        </p>
      }
    </div>
  </div>
}

// Lists those whose findings stand on one side of a dispute.
pub fn witnesses(batches: [Batch], element: Element, outcome: Outcome) -> Text {
  agreeing = batches.filter(batch => {
    batch.findings.any(
      it => it.element == element and it.outcome == outcome and it.withdrawn_at is none
    )
  })

  agreeing.reversed().map(batch => "{batch.analyst} ({batch.instrument.title})").join(" and ")
}
