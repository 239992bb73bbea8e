import ./pigment { Composition, PigmentName }

pub fn pigment_of(name: PigmentName, elements: Composition) -> Pigment {
  Pigment { id: name, name, formula: "", color: "#808080", elements }
}

pub fn palette() -> List<Pigment> {
  [
    pigment_of("Azurite", [:copper]),
    pigment_of("Lead white", [:lead]),
    pigment_of("Lead-tin yellow", [:lead, :tin]),
    pigment_of("Orpiment", [:arsenic, :sulfur]),
    pigment_of("Vermilion", [:mercury, :sulfur]),
  ]
}

pub fn ids(pigments: [Pigment]) -> List<Text> { pigments.map(pigment => copy pigment.id) }

test "one opposing report leaves an element undecided, and 'not testable' opposes nothing" {
  expect verdict(reports_of(found: [:tin], absent: [:tin, :tin, :tin]), :tin) is :undecided
  expect verdict(reports_of(found: [:tin], not_testable: [:tin]), :tin) is :found
  expect verdict(reports_of(absent: [:tin], not_testable: [:tin]), :tin) is :absent
  expect verdict(reports_of(not_testable: [:tin]), :tin) is :not_testable
  expect verdict(reports_of(found: [:lead]), :tin) is :untested
}

test "only an undisputed absence rules a pigment out" {
  reports = reports_of(found: [:tin], absent: [:tin, :sulfur], not_testable: [:copper])
  expect ids(remaining(reports, palette())) == ["Azurite", "Lead white", "Lead-tin yellow"]
  expect missing_elements(reports, palette()[4]) == [Element.sulfur]
  expect remaining([], palette()) == palette()
}

test "a pigment alone explains a finding once its rivals are ruled out" {
  lead_white = copy palette()[1]
  expect explained_only_by(reports_of(found: [:lead]), palette(), [], lead_white).is_empty()
  reports = reports_of(found: [:lead, :copper], absent: [:tin])
  expect explained_only_by(reports, palette(), [], lead_white) == [Element.lead]
}

test "a found element is unexplained if its only pigment is ruled out, or there's none" {
  reports = reports_of(found: [:mercury, :titanium, :lead, :zinc], absent: [:sulfur, :zinc])
  expect unexplained(reports, palette()) == [Element.titanium, Element.mercury]
  expect unexplained(reports_of(found: [:lead]), []) == [Element.lead]
}

test "each element is listed once under its verdict, however often it's reported" {
  reports = reports_of(found: [:lead, :tin, :lead, :zinc], absent: [:zinc, :tin, :iron, :zinc])
  expect elements_with(reports, :found) == [Element.lead]
  expect elements_with(reports, :undecided) == [Element.zinc, :tin]
  expect elements_with([], :undecided).is_empty()
}

// ## Generated spots

// There are few elements, so that pigments often share one, or have just the same ones.
pub table Metal | element: Element {
  iron          | :iron
  copper        | :copper
  tin           | :tin
  mercury       | :mercury
  lead          | :lead
}

pub type Library = List<(Metal, Metal?, Metal?)> where it.size <= 8

pub fn library_of(library: Library) -> List<Pigment> {
  List.filled_by(library.size, place => {
    (first, second, third) = library[place]
    metals = Set.of([some(first), second, third].filter_map(metal => metal)).into_list()
    name = PigmentName.of("Pigment {place}") else never
    pigment_of(name, Composition.of(metals.map(metal => metal.element)) else never)
  })
}

// What's been said of one element. Reports that were drawn singly would mostly be in dispute.
pub type Said = found | absent | disputed | not_testable | found_by_some | nothing
pub type Evidence = [Said; 5]

pub fn reports_from(evidence: Evidence) -> List<Report> {
  Metal.all.flat_map(metal => {
    outcomes: List<Outcome> = match evidence[Int(metal)] {
      :found => [:found]
      :absent => [:absent]
      :disputed => [:absent, :found, :absent]
      :not_testable => [:not_testable]
      :found_by_some => [:found, :not_testable, :found]
      :nothing => []
    }

    outcomes.map(outcome => Report { element: metal.element, outcome })
  })
}
