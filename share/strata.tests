import ./reasoning { reports_of }

const whole: Int? = none
const paint: Int? = 1
const ground: Int? = 2

fn verdicts(all: [Observation], element: Element) -> List<Verdict> {
  [whole, paint, ground].map(layer => verdict(reports_for(all, layer), element))
}

fn tin(layer: Int?, outcome: Outcome) -> Observation {
  Observation { layer, element: :tin, outcome }
}

table Case           | said: List<Observation>                     | concluded: List<Verdict> {
  seen_through       | [tin(whole, :found), tin(paint, :absent)]   | [:found, :absent, :untested]
  absent_in_each     | [tin(paint, :absent), tin(ground, :absent)] | [:untested, :absent, :absent]
  absent_throughout  | [tin(whole, :absent)]                       | [:absent, :absent, :absent]
  found_in_a_layer   | [tin(paint, :found)]                        | [:found, :found, :untested]
  against_the_whole  | [tin(whole, :absent), tin(paint, :found)]   | [:undecided, :undecided, :untested]
  whole_in_dispute   | [tin(whole, :absent), tin(whole, :found)]   | [:undecided, :untested, :untested]
  layer_in_dispute   | [tin(paint, :absent), tin(paint, :found)]   | [:undecided, :undecided, :untested]
  whole_not_testable | [tin(whole, :not_testable)]                 | [:not_testable, :untested, :untested]
  layer_not_testable | [tin(paint, :not_testable)]                 | [:untested, :not_testable, :untested]
}

test "the whole spot, its paint and its ground each have their own verdict" {
  case = each(Case.all)
  expect verdicts(case.said, :tin) == case.concluded
}

test "one unopposed find settles the whole spot, and leaves a layer's dispute alone" {
  all = [tin(paint, :found), tin(paint, :absent), tin(ground, :found)]
  expect verdicts(all, :tin) == [Verdict.found, :undecided, :found]
}

test "a dispute rests only on the absences that oppose a find" {
  dispute = [tin(paint, :found), tin(paint, :absent)]
  all = dispute[..] + [tin(ground, :absent)]
  expect bearing_on(all, whole) == dispute and bearing_on(all, paint) == dispute
}

test "an element is listed as not placed once any layer has a finding" {
  xrf = observed_in(whole, reports_of(found: [:lead, :tin, :zinc], absent: [:zinc]))
  expect not_placed(xrf).is_empty()
  expect not_placed(xrf + [tin(paint, :not_testable)]) == [Element.tin, :lead]
  expect not_placed(xrf + [tin(paint, :found), tin(paint, :absent)]) == [Element.lead]
}
