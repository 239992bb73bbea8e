// What needs someone's attention at a spot.
import icons { Icon }
import ../../share/elements { Element }
import ../../share/reasoning { Outcome, Report }
import ../../src/findings { Batch }
import ../../src/studies { Study }
import ./paint { heaviest_first, names_of }

pub view Flags(study: Study, reports: List<Report>, batches: List<Batch>) {
  for element in heaviest_first(reasoning.unexplained(reports, study.candidates)) key element {
    <Unexplained element={element} study={study} reports={reports}/>
  }
  for element in heaviest_first(reasoning.elements_with(reports, :undecided)) key element {
    <div class="alert warning">
      <Icon name={icons.scale}/>
      <div>
        <strong>"{element.title()} is undecided"</strong>
        <p>
          "Found by {witnesses(batches, element, :found)}, but absent for {witnesses(batches, element, :absent)}. It rules nothing out while they disagree."
        </p>
      </div>
    </div>
  }
}

view Unexplained(element: Element, study: Study, reports: List<Report>) {
  // The element is unexplained, so any candidate that contains it has been ruled out.
  live ruled_out = study.candidates.filter(pigment => pigment.elements.has(element))

  <div class="alert danger">
    <Icon name={icons.flag}/>
    <div>
      <strong>"{element.title()} was found, but no candidate explains it"</strong>
      for pigment in @ruled_out {
        <p>
          "{pigment.name} contains it, but is ruled out by the absence of {names_of(reasoning.missing_elements(reports, pigment))}."
        </p>
      }
      if @ruled_out.is_empty() {
        <p>
          "It may come from a filler, the ground, or a pigment that isn't among the candidates."
        </p>
      }
    </div>
  </div>
}

// Lists those whose findings stand on one side of a dispute.
pub fn witnesses(batches: [Batch], element: Element, outcome: Outcome) -> Text {
  agreeing = batches.filter(batch => {
    batch.findings.any(
      it => it.element == element and it.outcome == outcome and it.withdrawn_at is none
    )
  })

  agreeing.reversed().map(batch => "{batch.analyst} ({batch.instrument.title})").join(" and ")
}
