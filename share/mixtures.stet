// The smallest mixtures of the remaining pigments that would account for what was found.
import ./elements { Element }
import ./pigment { Pigment }
import ./reasoning { Report }

// Pigments that contain the same found elements, so that any one of them would do.
pub data Part { elements: List<Element>, pigments: List<Pigment> }

// The positions of its parts, in rising order.
type Choice = List<Int>

// The search runs on every change to a spot, so it gives up before it could hold up the page.
const most_tries = 5_000

// Returns every mixture of the fewest parts, or none if the search was too long. The `flagged`
// elements are left out, and so is any other that no mixture could have.
pub fn smallest(
  reports: [Report],
  candidates: [Pigment],
  flagged: [Element],
  limit: Int = most_tries,
) -> List<List<Part>>? {
  parts = parts_of(reports, candidates, flagged)
  if parts.is_empty() { return some([]) }

  // Each round adds one part to every unfinished mixture, so the first to finish are the smallest.
  var round: List<Choice> = [[]], tries = 0
  loop {
    finished = round.filter(choice => ways_on(parts, choice) is none)
    if not finished.is_empty() {
      return finished.map(choice => choice.map(position => copy parts[position]))
    }

    var next = Set<Choice>()
    for choice in round {
      for position in ways_on(parts, choice) else [] {
        tries += 1
        if tries > limit { return none }
        next.add((copy choice + [position]).sorted())
      }
    }

    round = next.into_list()
  }
}

fn parts_of(reports: [Report], candidates: [Pigment], flagged: [Element]) -> List<Part> {
  found = reasoning.elements_with(reports, :found).filter(element => not flagged.has(element))
  var groups = Map<List<Element>, List<Pigment>>()
  for pigment in reasoning.remaining(reports, candidates) {
    elements = found.filter(element => pigment.elements.has(element))
    if not elements.is_empty() { groups.get_or_insert(elements, []).push(pigment) }
  }

  groups.map((elements, pigments) => Part { elements, pigments })
}

// Every mixture needs one of the parts that have a missing element, so it's enough to try those,
// for the element that has fewest. Returns none if nothing is missing.
fn ways_on(parts: [Part], choice: Choice) -> List<Int>? {
  covered = Set.of(choice.flat_map(position => copy parts[position].elements))
  var sources = Map<Element, List<Int>>()
  for position, part in parts {
    for element in part.elements {
      if not covered.has(element) { sources.get_or_insert(element, []).push(position) }
    }
  }

  sources.values().min_by(positions => positions.size)
}
