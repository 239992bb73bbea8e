import ./reasoning { reports_of }
import ./samples { palette }
import ./strata { observed_in }

fn standings(reports: [Report]) -> List<Standing> {
  palette().map(pigment => standing_of(reports, palette(), [], pigment))
}

test "a pigment stands by the best finding that it explains" {
  expect standings(reports_of(found: [:lead, :tin], absent: [:mercury]))
    == [Standing.possible, :linked, :alone, :possible, :ruled_out]
}

test "an undecided element neither helps nor harms a pigment" {
  expect standings(reports_of(found: [:copper], absent: [:copper])).all(it => it is :possible)
}

test "an unexplained element matters more than an undecided one" {
  expect concern(observed_in(none, reports_of(found: [:zinc, :tin], absent: [:tin])), palette())
    is :unexplained
  expect concern(observed_in(none, reports_of(found: [:zinc], absent: [:zinc])), palette())
    is :undecided
  expect concern(observed_in(none, reports_of(not_testable: [:zinc])), palette()) is :nothing
  expect concern([], palette()) is :no_findings
}

test "a pin takes in every layer, even one whose findings don't reach the whole spot" {
  mercury = observed_in(1, reports_of(found: [:mercury], absent: [:sulfur]))
  expect concern(mercury, palette()) is :unexplained
  expect concern(observed_in(1, reports_of(absent: [:lead])), palette()) is :nothing
}
