import ./reasoning { reports_of }
import ./samples {
  Evidence, Library, Metal, drawn_reports, ids, library_of, palette, pigment_of, reports_from,
}

fn described(reports: [Report], candidates: [Pigment]) -> List<Text> {
  mixtures = smallest(reports, candidates, []) else panic("a small search finishes")
  mixtures.map(parts => parts.map(part => ids(part.pigments).join(" or ")).join(" + "))
}

test "one pigment that has two found elements beats two that have one each" {
  expect described(reports_of(found: [:lead, :tin]), palette()) == ["Lead-tin yellow"]
}

test "pigments that the findings can't tell apart are offered as one part" {
  reports = reports_of(found: [:lead, :copper, :zinc])
  expect described(reports, palette()) == ["Azurite + Lead white or Lead-tin yellow"]
}

test "there's no mixture if nothing is found, and no answer if the search is too long" {
  expect described(reports_of(found: [:lead], absent: [:lead]), palette()).is_empty()
  expect smallest(reports_of(found: [:lead, :copper]), palette(), [], limit: 1) is none
}

// Tries every subset of the remaining pigments, and returns the smallest that cover all they can.
fn plain_smallest(
  reports: [Report],
  candidates: [Pigment],
  flagged: [Element] = [],
) -> List<List<Text>> {
  left = reasoning.remaining(reports, candidates)
  wanted = reasoning.elements_with(reports, :found)
    .filter(it => not flagged.has(it) and left.any(pigment => pigment.elements.has(it)))
  if wanted.is_empty() { return [] }

  var subsets: List<List<Pigment>> = [[]]
  for pigment in left {
    subsets = subsets + subsets.map(subset => subset + [copy pigment])
  }

  covers =
    subsets.filter(subset => wanted.all(it => subset.any(pigment => pigment.elements.has(it))))
  least = covers.map(subset => subset.size).min() else never
  covers.filter(subset => subset.size == least).map(subset => ids(subset).sorted()).sorted()
}

// Lists each way of taking one pigment from every part.
fn spelled_out(parts: [Part]) -> List<List<Text>> {
  var ways: List<List<Text>> = [[]]
  for part in parts {
    ways = ways.flat_map(way => ids(part.pigments).map(id => way + [copy id]))
  }

  ways.map(way => way.sorted())
}

test "the search agrees with trying every subset" (
  picks: List<(u8, reasoning.Outcome)>,
  found: List<u8>,
) {
  candidates = palette() + [
    pigment_of("Emerald green", [:copper, :arsenic]),
    pigment_of("Mosaic gold", [:tin, :sulfur]),
    pigment_of("Galena", [:lead, :sulfur]),
  ]

  // Random reports are mostly undecided, so only a few of those go with the found elements.
  reports =
    drawn_reports(found.map(pick => (pick, reasoning.Outcome.found)) + picks[..min(picks.size, 3)])
  mixtures = smallest(reports, candidates, []) else panic("a small search finishes")
  expect mixtures.flat_map(parts => spelled_out(parts)).sorted()
    == plain_smallest(reports, candidates)
}

test "the search agrees with trying every subset of any library" (
  library: Library,
  evidence: Evidence,
  left_out: Metal,
) {
  (reports, candidates) = (reports_from(evidence), library_of(library))
  flagged: List<Element> = if each(false, true) { [left_out.element] } else { [] }
  mixtures = smallest(reports, candidates, flagged) else panic("a small search finishes")
  expect mixtures.flat_map(parts => spelled_out(parts)).sorted()
    == plain_smallest(reports, candidates, flagged: flagged)
}
