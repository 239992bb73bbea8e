// Which links are drawn between a spot's findings and the pigments that could explain them.
import ./elements { Element, elements_where }
import ./pigment { Pigment }
import ./reasoning { Report, has_no_rival, is_disputed, is_reported, is_surely_found, remains }

pub type LinkKind =
  | only       // Nothing else that remains could explain the element.
  | shared     // Other pigments could too, or the element is flagged.
  | undecided  // The element itself is in dispute.

// `from` is a position among the diagram's elements, and `to` among its pigments.
pub data Link { from: Int, to: Int, kind: LinkKind }

pub data Diagram { elements: List<Element>, pigments: List<Pigment>, links: List<Link> }

pub fn Diagram.new(reports: [Report], candidates: [Pigment], flagged: [Element]) -> Diagram {
  // Each element that someone has found is drawn once, whether or not that's disputed.
  claim every element: Element {
    result.elements.has(element) == is_reported(reports, element, :found)
  }

  claim result.elements.all_distinct(element => element)

  // So is each remaining candidate that contains one of them.
  spec left = candidates.filter(pigment => remains(reports, pigment))
  claim is_permutation(
    result.pigments,
    left.filter(pigment => pigment.elements.any(it => result.elements.has(it))),
  )

  // A link joins an element to a pigment that contains it, and every such pair has just one.
  claim every link in result.links { is_true_link(reports, candidates, flagged, result, link) }
  claim every to, pigment in result.pigments {
    every from, element in result.elements {
      if pigment.elements.has(element) {
        any link in result.links { link.from == from and link.to == to }
      }
    }
  }

  claim result.links.all_distinct(link => (link.from, link.to))

  elements = elements_where(it => reasoning.verdict(reports, it) is :found | :undecided).reversed()
  var pigments = reasoning.remaining(reports, candidates)
  pigments.retain(pigment => pigment.elements.any(element => elements.has(element)))
  pigments.sort_by(pigment => height(pigment, elements))

  var links = List<Link>()
  for to, pigment in pigments {
    invariant links.all_distinct(link => (link.from, link.to))
    invariant every link in links { link.to < to }

    only_by_it = reasoning.explained_only_by(reports, candidates, flagged, pigment)
    for from, element in elements {
      invariant links.all_distinct(link => (link.from, link.to))
      invariant every link in links { link.to < to or (link.to == to and link.from < from) }

      if not pigment.elements.has(element) { continue }
      is_undecided = reasoning.verdict(reports, element) is :undecided
      kind: LinkKind = if is_undecided {
        :undecided
      } else if only_by_it.has(element) {
        :only
      } else {
        :shared
      }

      links.push(Link { from, to, kind })
    }
  }

  Diagram { elements, pigments, links }
}

spec fn is_true_link(
  reports: [Report],
  candidates: [Pigment],
  flagged: [Element],
  drawn: Diagram,
  link: Link,
) -> Bool {
  element = drawn.elements.get(link.from) else return false
  pigment = drawn.pigments.get(link.to) else return false
  is_alone = has_no_rival(reports, candidates, pigment, element) and not flagged.has(element)
  pigment.elements.has(element) and match link.kind {
    :only => is_surely_found(reports, element) and is_alone
    :shared => is_surely_found(reports, element) and not is_alone
    :undecided => is_disputed(reports, element)
  }
}

// The harm: nobody is shown a link to a pigment that has been ruled out or was never a candidate.
pub proof fn only_what_remains_is_drawn(
  reports: [Report],
  candidates: [Pigment],
  flagged: [Element],
) {
  claim if Diagram(reports, candidates, flagged) returns drawn {
    every pigment in drawn.pigments { candidates.has(pigment) and remains(reports, pigment) }
  }
}

// Few links cross if the pigments go by the middle of their links, and then by the highest.
fn height(pigment: Pigment, elements: [Element]) -> (Int, Int) {
  positions = pigment.elements.filter_map(element => elements.find(element))
  (1000 * positions.sum() / max(positions.size, 1), positions.min() else 0)
}
