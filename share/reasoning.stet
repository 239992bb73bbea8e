// What follows from the findings that bear on one spot or layer, which strata.stet picks. Nothing
// here is saved: it's worked out afresh from the findings that stand, so it can't fall behind them.
import ./elements { Element, elements_where }
import ./pigment { Pigment }

// What an analyst says of an element.
pub type Outcome = found | absent | not_testable

pub data Report { element: Element, outcome: Outcome }

pub fn reports_of(
  found: [Element] = [],
  absent: [Element] = [],
  not_testable: [Element] = [],
) -> List<Report> {
  found.map(element => Report { element, outcome: :found })
    + absent.map(element => Report { element, outcome: :absent })
    + not_testable.map(element => Report { element, outcome: :not_testable })
}

// What all the reports of an element come to.
pub type Verdict = found | undecided | absent | not_testable | untested

// ## The rules in SPEC.md, for the claims

pub spec fn is_reported(reports: [Report], element: Element, outcome: Outcome) -> Bool {
  any report in reports { report.element == element and report.outcome == outcome }
}

pub spec fn is_surely_found(reports: [Report], element: Element) -> Bool {
  is_reported(reports, element, :found) and not is_reported(reports, element, :absent)
}

spec fn is_surely_absent(reports: [Report], element: Element) -> Bool {
  is_reported(reports, element, :absent) and not is_reported(reports, element, :found)
}

pub spec fn is_disputed(reports: [Report], element: Element) -> Bool {
  is_reported(reports, element, :found) and is_reported(reports, element, :absent)
}

pub spec fn remains(reports: [Report], pigment: Pigment) -> Bool {
  every element in pigment.elements { not is_surely_absent(reports, element) }
}

// Whether every other candidate that contains the element has been ruled out.
pub spec fn has_no_rival(
  reports: [Report],
  candidates: [Pigment],
  pigment: Pigment,
  element: Element,
) -> Bool {
  every other in candidates {
    other.id == pigment.id or not other.elements.has(element) or not remains(reports, other)
  }
}

pub spec fn is_unexplained(reports: [Report], candidates: [Pigment], element: Element) -> Bool {
  is_surely_found(reports, element) and every pigment in candidates {
    not pigment.elements.has(element) or not remains(reports, pigment)
  }
}

// ## Elements

pub fn verdict(reports: [Report], element: Element) -> Verdict {
  claim (result is :found) == is_surely_found(reports, element)
  claim (result is :absent) == is_surely_absent(reports, element)
  claim (result is :undecided) == is_disputed(reports, element)
  claim (result is :untested) == every report in reports { report.element != element }

  weigh(
    is_found: reports.has(Report { element, outcome: :found }),
    is_absent: reports.has(Report { element, outcome: :absent }),
    was_tried: reports.has(Report { element, outcome: :not_testable }),
  )
}

// Findings aren't votes, so one report is enough to dispute any number of others.
table weigh(is_found: Bool, is_absent: Bool, was_tried: Bool) -> Verdict {
  true  | true  | _     => :undecided
  true  | false | _     => :found
  false | true  | _     => :absent
  false | false | true  => :not_testable
  false | false | false => :untested
}

pub fn elements_with(reports: [Report], wanted: Verdict) -> List<Element> {
  claim every element: Element { result.has(element) == (verdict(reports, element) == wanted) }
  claim result.all_distinct(element => element)

  elements_where(element => verdict(reports, element) == wanted)
}

// ## Pigments

// Returns the elements whose absence rules the pigment out.
pub fn missing_elements(reports: [Report], pigment: Pigment) -> List<Element> {
  claim every element: Element {
    result.has(element) == (pigment.elements.has(element) and is_surely_absent(reports, element))
  }

  pigment.elements.filter(element => verdict(reports, element) is :absent)
}

pub fn is_possible(reports: [Report], pigment: Pigment) -> Bool {
  claim result == remains(reports, pigment)

  pigment.elements.all(element => verdict(reports, element) is not :absent)
}

pub fn remaining(reports: [Report], candidates: [Pigment]) -> List<Pigment> {
  claim result == candidates.filter(pigment => remains(reports, pigment))

  candidates.filter(pigment => is_possible(reports, pigment))
}

// Returns the pigments that could account for an element. Paint may be a mixture, so they needn't
// account for any of the others.
pub fn explanations(reports: [Report], candidates: [Pigment], element: Element) -> List<Pigment> {
  claim result
    == candidates.filter(pigment => pigment.elements.has(element) and remains(reports, pigment))

  candidates.filter(pigment => pigment.elements.has(element) and is_possible(reports, pigment))
}

// Returns the found elements for which this pigment is the only explanation left. `flagged` is what
// `strata.flagged_in` gives there, which marks no pigment even if one remains that contains it.
pub fn explained_only_by(
  reports: [Report],
  candidates: [Pigment],
  flagged: [Element],
  pigment: Pigment,
) -> List<Element> {
  claim every element: Element {
    result.has(element)
      == (is_surely_found(reports, element)
        and not flagged.has(element)
        and pigment.elements.has(element)
        and remains(reports, pigment)
        and has_no_rival(reports, candidates, pigment, element))
  }

  if not is_possible(reports, pigment) { return [] }
  pigment.elements.filter(element => {
    verdict(reports, element) is :found
      and not flagged.has(element)
      and explanations(reports, candidates, element).all(other => other.id == pigment.id)
  })
}

// Returns the found elements that no remaining candidate contains. A layer flags just these, and
// the whole spot may flag more (`strata.flagged_in`).
pub fn unexplained(reports: [Report], candidates: [Pigment]) -> List<Element> {
  claim every element: Element {
    result.has(element) == is_unexplained(reports, candidates, element)
  }

  claim result.all_distinct(element => element)

  elements_where(element => {
    verdict(reports, element) is :found and explanations(reports, candidates, element).is_empty()
  })
}

// ## The harm that must never happen

// Whatever is really in the paint stays on the list, even beside other pigments and despite wrong
// reports, as long as someone has found each of its elements that another has missed.
pub proof fn real_pigment_is_never_lost(reports: [Report], pigment: Pigment) {
  require every report in reports {
    if report.outcome is :absent and pigment.elements.has(report.element) {
      reports.has(Report { element: report.element, outcome: :found })
    }
  }

  claim is_possible(reports, pigment)
}

// Finding something, or being unable to test for it, never costs a pigment its place.
pub proof fn only_absence_rules_out(reports: [Report], more: [Report], pigment: Pigment) {
  require every report in reports { more.has(report) }
  require every report in more { reports.has(report) or report.outcome is not :absent }
  claim if is_possible(reports, pigment) { is_possible(more, pigment) }
}
