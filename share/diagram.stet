// Which links are drawn between a spot's findings and the pigments that could explain them.
import ./elements { Element }
import ./pigment { Pigment }
import ./reasoning { Report }

pub type LinkKind =
  | only       // Nothing else that remains could explain the element.
  | shared     // Other pigments could too.
  | undecided  // The element itself is in dispute.

// `from` is a position among the diagram's elements, and `to` among its pigments.
pub data Link { from: Int, to: Int, kind: LinkKind }

pub data Diagram { elements: List<Element>, pigments: List<Pigment>, links: List<Link> }

pub fn Diagram.new(reports: [Report], candidates: [Pigment]) -> Diagram {
  elements =
    Element.all.reversed().filter(it => reasoning.verdict(reports, it) is :found | :undecided)
  var pigments = reasoning.remaining(reports, candidates)
  pigments.retain(pigment => pigment.elements.any(element => elements.has(element)))
  pigments.sort_by(pigment => height(pigment, elements))

  var links = List<Link>()
  for to, pigment in pigments {
    only_by_it = reasoning.explained_only_by(reports, candidates, pigment)
    for from, element in elements {
      if not pigment.elements.has(element) { continue }
      is_undecided = reasoning.verdict(reports, element) is :undecided
      kind: LinkKind = if is_undecided {
        :undecided
      } else if only_by_it.has(element) {
        :only
      } else {
        :shared
      }

      links.push(Link { from, to, kind })
    }
  }

  Diagram { elements, pigments, links }
}

// Few links cross if the pigments go by the middle of their links, and then by the highest.
fn height(pigment: Pigment, elements: [Element]) -> (Int, Int) {
  positions = pigment.elements.filter_map(element => elements.find(element))
  (1000 * positions.sum() / max(positions.size, 1), positions.min() else 0)
}
