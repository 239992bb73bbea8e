import ./reasoning { reports_of }
import ./samples { palette, pigment_of }

fn suggested(reports: [Report]) -> List<Element> {
  suggestions(reports, palette()).map(split => split.element)
}

test "the most even split comes first, and in a tie the heavier element" {
  expect suggested([]) == [Element.lead, :sulfur, :mercury, :tin, :arsenic, :copper]
  expect suggestions([], palette())[0]
    == Split { element: :lead, with_it: 2, without_it: 3, was_tried: false }
}

test "only the candidates that remain are divided" {
  reports = reports_of(absent: [:lead, :copper])
  expect suggested(reports) == [Element.mercury, :arsenic]  // Both that are left have sulfur.
}

test "an element that's found or undecided isn't suggested" {
  expect suggested(reports_of(found: [:lead, :sulfur], absent: [:sulfur]))[0] == :mercury
}

test "an element that wasn't testable is still suggested, but loses a tie" {
  expect suggested(reports_of(not_testable: [:lead]))[..3] == [Element.sulfur, :lead, :mercury]
}

test "nothing is suggested if no element tells the candidates apart" {
  twins = [pigment_of("Azurite", [:copper]), pigment_of("Malachite", [:copper])]
  expect suggestions([], twins[..each(0, 1, 2)]).is_empty()
}

test "the dispute to settle is the most even one, even if another is over a heavier element" {
  disputed = [Element.sulfur, :tin, :mercury, :zinc]
  reports = reports_of(found: disputed + [:lead, :arsenic, :copper], absent: disputed)
  expect advice(reports, palette())
    == :settle(Split { element: :sulfur, with_it: 2, without_it: 3, was_tried: false })
}

test "an element that wasn't testable still comes before a dispute" {
  reports = reports_of(
    found: [:lead, :tin, :sulfur, :arsenic, :mercury],
    absent: [:lead],
    not_testable: [:copper],
  )
  expect advice(reports, palette()) is :test(splits) and splits[0].element == :copper
}
