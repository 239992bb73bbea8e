import ./samples { ids, palette }

test "one opposing report leaves an element undecided, and 'not testable' opposes nothing" {
  expect verdict(reports_of(found: [:tin], absent: [:tin, :tin, :tin]), :tin) is :undecided
  expect verdict(reports_of(found: [:tin], not_testable: [:tin]), :tin) is :found
  expect verdict(reports_of(absent: [:tin], not_testable: [:tin]), :tin) is :absent
  expect verdict(reports_of(not_testable: [:tin]), :tin) is :not_testable
  expect verdict(reports_of(found: [:lead]), :tin) is :untested
}

test "only an undisputed absence rules a pigment out" {
  reports = reports_of(found: [:tin], absent: [:tin, :sulfur], not_testable: [:copper])
  expect ids(remaining(reports, palette())) == ["Azurite", "Lead white", "Lead-tin yellow"]
  expect missing_elements(reports, palette()[4]) == [Element.sulfur]
  expect remaining([], palette()) == palette()
}

test "a pigment alone explains a finding once its rivals are ruled out" {
  lead_white = copy palette()[1]
  expect explained_only_by(reports_of(found: [:lead]), palette(), [], lead_white).is_empty()
  reports = reports_of(found: [:lead, :copper], absent: [:tin])
  expect explained_only_by(reports, palette(), [], lead_white) == [Element.lead]
}

test "a found element is unexplained if its only pigment is ruled out, or there's none" {
  reports = reports_of(found: [:mercury, :titanium, :lead, :zinc], absent: [:sulfur, :zinc])
  expect unexplained(reports, palette()) == [Element.titanium, Element.mercury]
  expect unexplained(reports_of(found: [:lead]), []) == [Element.lead]
}

test "each element is listed once under its verdict, however often it's reported" {
  reports = reports_of(found: [:lead, :tin, :lead, :zinc], absent: [:zinc, :tin, :iron, :zinc])
  expect elements_with(reports, :found) == [Element.lead]
  expect elements_with(reports, :undecided) == [Element.zinc, :tin]
  expect elements_with([], :undecided).is_empty()
}
