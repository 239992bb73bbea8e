import ./reasoning { reports_of }
import ./samples {
  Evidence, Library, Metal, drawn_reports, ids, library_of, palette, reports_from, tried,
}

fn links_of(diagram: Diagram) -> List<(Element, Text, LinkKind)> {
  diagram.links.map(
    link => (diagram.elements[link.from], copy diagram.pigments[link.to].id, link.kind)
  )
}

test "each finding is linked to the pigments that remain, in an order that keeps links apart" {
  reports = reports_of(found: [:copper, :sulfur, :lead], absent: [:sulfur, :arsenic])
  diagram = Diagram(reports, palette(), [])
  expect ids(diagram.pigments) == ["Lead white", "Lead-tin yellow", "Azurite", "Vermilion"]
  expect links_of(diagram) == [
    (Element.lead, "Lead white", LinkKind.shared),
    (:lead, "Lead-tin yellow", :shared),
    (:copper, "Azurite", :only),
    (:sulfur, "Vermilion", :undecided),
  ]
}

test "there's a link just where a finding and a pigment call for one" (
  picks: List<(u8, reasoning.Outcome)>,
) {
  reports = drawn_reports(picks)
  links = links_of(Diagram(reports, palette(), []))
  for element in tried {
    was_found = reports.has(Report { element, outcome: :found })
    expected = if was_found { ids(reasoning.explanations(reports, palette(), element)) } else { [] }
    drawn = links.filter(link => link.0 == element)
    expect drawn.map(link => copy link.1).sorted() == expected

    is_disputed = reports.has(Report { element, outcome: :absent })
    expect drawn.all(link => (link.2 is :undecided) == is_disputed)
    expect drawn.all(link => (link.2 is :only) == (drawn.size == 1 and not is_disputed))
  }
}

// This works from what was said, and calls none of the reasoning.
test "the links are right for any library" (library: Library, evidence: Evidence) {
  candidates = library_of(library)
  absent = Metal.all.filter(metal => evidence[Int(metal)] is :absent).map(metal => metal.element)
  left = candidates.filter(pigment => not pigment.elements.any(element => absent.has(element)))
  links = links_of(Diagram(reports_from(evidence), candidates, []))
  for metal in Metal.all {
    sources = ids(left.filter(pigment => pigment.elements.has(metal.element)))
    expected: List<(Text, LinkKind)> = match evidence[Int(metal)] {
      :found | :found_by_some if sources.size == 1 => [(copy sources[0], :only)]
      :found | :found_by_some => sources.map(id => (copy id, LinkKind.shared))
      :disputed => sources.map(id => (copy id, LinkKind.undecided))
      :absent | :not_testable | :nothing => []
    }

    drawn = links.filter(link => link.0 == metal.element).map(link => (copy link.1, link.2))
    expect drawn.sorted_by(link => copy link.0) == expected
  }
}
