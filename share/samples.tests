// Pigments and reports for the tests of the reasoning, some by hand and some generated.
import ./elements { Element }
import ./pigment { Composition, Pigment, PigmentName }
import ./reasoning { Outcome, Report }

pub fn pigment_of(name: PigmentName, elements: Composition) -> Pigment {
  Pigment { id: name, name, formula: "", color: "#808080", elements }
}

pub fn palette() -> List<Pigment> {
  [
    pigment_of("Azurite", [:copper]),
    pigment_of("Lead white", [:lead]),
    pigment_of("Lead-tin yellow", [:lead, :tin]),
    pigment_of("Orpiment", [:arsenic, :sulfur]),
    pigment_of("Vermilion", [:mercury, :sulfur]),
  ]
}

pub fn ids(pigments: [Pigment]) -> List<Text> { pigments.map(pigment => copy pigment.id) }

// The palette's elements, and one that none of it contains.
pub const tried: [Element] = [:copper, :lead, :tin, :arsenic, :sulfur, :mercury, :zinc]

pub fn drawn_reports(picks: [(u8, reasoning.Outcome)]) -> List<Report> {
  picks.map(((pick, outcome)) => Report { element: tried[Int(pick) % tried.size], outcome })
}

// ## Generated spots

// There are few elements, so that pigments often share one, or have just the same ones.
pub table Metal | element: Element {
  iron          | :iron
  copper        | :copper
  tin           | :tin
  mercury       | :mercury
  lead          | :lead
}

pub type Library = List<(Metal, Metal?, Metal?)> where it.size <= 8

pub fn library_of(library: Library) -> List<Pigment> {
  List.filled_by(library.size, place => {
    (first, second, third) = library[place]
    metals = Set.of([some(first), second, third].filter_map(metal => metal)).into_list()
    name = PigmentName.of("Pigment {place}") else never
    pigment_of(name, Composition.of(metals.map(metal => metal.element)) else never)
  })
}

// What's been said of one element. Reports that were drawn singly would mostly be in dispute.
pub type Said = found | absent | disputed | not_testable | found_by_some | nothing

pub type Evidence = [Said; 5]

pub fn reports_from(evidence: Evidence) -> List<Report> {
  Metal.all.flat_map(metal => {
    outcomes: List<Outcome> = match evidence[Int(metal)] {
      :found => [:found]
      :absent => [:absent]
      :disputed => [:absent, :found, :absent]
      :not_testable => [:not_testable]
      :found_by_some => [:found, :not_testable, :found]
      :nothing => []
    }

    outcomes.map(outcome => Report { element: metal.element, outcome })
  })
}
