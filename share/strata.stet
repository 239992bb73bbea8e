// Which of a spot's findings bear on each of its layers, and on the whole spot. reasoning.stet goes
// on from those, and knows nothing of layers. A layer goes by its number, and none stands for the
// whole spot.
import ./elements { Element, elements_where }
import ./pigment { Pigment }
import ./reasoning { Outcome, Report, Verdict, verdict }

// A report, with the layer that it's of.
pub data Observation { layer: Int?, element: Element, outcome: Outcome }

pub fn Observation.report(self) -> Report { Report { element: @element, outcome: @outcome } }

pub fn observed_in(layer: Int?, reports: [Report]) -> List<Observation> {
  reports.map(report => Observation { layer, element: report.element, outcome: report.outcome })
}

// ## The rules in NOTES.md, for the claims

spec fn says(all: [Observation], layer: Int?, element: Element, outcome: Outcome) -> Bool {
  all.has(Observation { layer, element, outcome })
}

pub spec fn opposes(absence: Observation, find: Observation) -> Bool {
  absence.outcome is :absent
    and find.outcome is :found
    and absence.element == find.element
    and (absence.layer is none or absence.layer == find.layer)
}

spec fn is_find(it: Observation, layer: Int?, element: Element) -> Bool {
  it.outcome is :found and it.element == element and (layer is none or it.layer == layer)
}

spec fn has_find(all: [Observation], layer: Int?, element: Element) -> Bool {
  any it in all { is_find(it, layer, element) }
}

spec fn is_opposed(all: [Observation], find: Observation) -> Bool {
  any other in all { opposes(other, find) }
}

spec fn has_unopposed_find(all: [Observation], layer: Int?, element: Element) -> Bool {
  any it in all { is_find(it, layer, element) and not is_opposed(all, it) }
}

pub spec fn conclusion(all: [Observation], layer: Int?, element: Element) -> Verdict {
  is_absent_throughout = not has_find(all, none, element) and says(all, none, element, :absent)
  if has_find(all, layer, element) {
    if has_unopposed_find(all, layer, element) { :found } else { :undecided }
  } else if says(all, layer, element, :absent) or is_absent_throughout {
    :absent
  } else if says(all, layer, element, :not_testable) {
    :not_testable
  } else {
    :untested
  }
}

spec fn remains_in(all: [Observation], layer: Int?, pigment: Pigment) -> Bool {
  every element in pigment.elements { conclusion(all, layer, element) is not :absent }
}

// ## One layer, or the whole spot

// An absence from elsewhere bears on a layer, or on the whole spot, only as one side of a dispute
// there, or if it holds throughout the spot.
spec fn bears_on(all: [Observation], layer: Int?, it: Observation) -> Bool {
  it.layer == layer or match it.outcome {
    :found => layer is none
    :not_testable => false
    :absent => (it.layer is none and not has_find(all, none, it.element))
      or (not has_unopposed_find(all, layer, it.element)
        and any find in all { is_find(find, layer, it.element) and opposes(it, find) })
  }
}

// Returns the findings that the conclusions there rest on, which are those that a warning names.
pub fn bearing_on(all: [Observation], layer: Int?) -> List<Observation> {
  claim result == all.filter(it => bears_on(all, layer, it))

  said = Set.of(all)
  found = elements_of(all, it => it.outcome is :found)
  unopposed = elements_of(all, it => it.outcome is :found and not has_opponent(said, it))
  prove every element: Element { found.has(element) == has_find(all, none, element) }
  prove every it in all {
    has_opponent(said, it) == is_opposed(all, it) or it.outcome is not :found
  }

  prove every element: Element {
    unopposed.has(element) == has_unopposed_find(all, none, element)
  }

  prove every it in all {
    if it.outcome is :absent and it.layer != layer {
      bears_on(all, layer, it)
        == if layer is none {
          says(all, it.layer, it.element, :found) and not has_unopposed_find(all, none, it.element)
        } else {
          it.layer is none
            and (says(all, layer, it.element, :found) or not has_find(all, none, it.element))
        }
    }
  }

  all.filter(it => {
    it.layer == layer or match it.outcome {
      :found => layer is none
      :not_testable => false
      :absent if layer is none =>
        said.has(Observation { ..it, outcome: :found }) and not unopposed.has(it.element)
      :absent => it.layer is none
        and (said.has(Observation { ..it, layer, outcome: :found }) or not found.has(it.element))
    }
  })
}

fn elements_of(all: [Observation], passes: fn(Observation) -> Bool) -> Set<Element> {
  claim every element: Element {
    result.has(element) == any it in all { passes(it) and it.element == element }
  }

  Set.of(all.filter(passes).map(it => it.element))
}

fn has_opponent(said: Set<Observation>, find: Observation) -> Bool {
  said.has(Observation { ..find, outcome: :absent })
    or said.has(Observation { ..find, layer: none, outcome: :absent })
}

proof fn reports_give_conclusion(
  all: [Observation],
  layer: Int?,
  reports: [Report],
  element: Element,
) {
  require every outcome: Outcome {
    reports.has(Report { element, outcome }) == any it in all {
      it.element == element and it.outcome == outcome and bears_on(all, layer, it)
    }
  }

  claim verdict(reports, element) == conclusion(all, layer, element)

  prove reports.has(Report { element, outcome: :found }) == has_find(all, layer, element)
  prove reports.has(Report { element, outcome: :not_testable })
    == says(all, layer, element, :not_testable)

  if all.first_where(it => is_find(it, layer, element)) is some(find) {
    prove reports.has(Report { element, outcome: :absent })
      == not has_unopposed_find(all, layer, element)
  }
}

// Returns what the reasoning goes by there.
pub fn reports_for(all: [Observation], layer: Int?) -> List<Report> {
  claim every element: Element { verdict(result, element) == conclusion(all, layer, element) }
  claim every element: Element {
    result.has(Report { element, outcome: :not_testable })
      == says(all, layer, element, :not_testable)
  }

  // A spot without layers concludes from just its findings, as it did before there were any.
  claim if layer is none and every it in all { it.layer is none } {
    result == all.map(it => it.report())
  }

  reports = bearing_on(all, layer).map(it => it.report())
  prove every element: Element { verdict(reports, element) == conclusion(all, layer, element) } by {
    reports_give_conclusion(all, layer, reports, element)
  }

  reports
}

// Returns the elements that are in the spot, but that nobody has found in one of its layers.
pub fn not_placed(all: [Observation]) -> List<Element> {
  claim every element: Element {
    result.has(element)
      == (all.any(it => it.layer is not none)
        and conclusion(all, none, element) is :found
        and every it in all { it.layer is none or not is_find(it, none, element) })
  }

  in_layers = all.filter(it => it.layer is not none)
  if in_layers.is_empty() { return [] }
  whole = reports_for(all, none)
  elements_where(element => {
    verdict(whole, element) is :found
      and not in_layers.any(it => it.element == element and it.outcome is :found)
  })
}

// ## All of a spot's layers at once

pub spec fn is_undecided_somewhere(all: [Observation], element: Element) -> Bool {
  any layer: Int? { conclusion(all, layer, element) is :undecided }
}

spec fn is_unexplained_in(
  all: [Observation],
  layer: Int?,
  candidates: [Pigment],
  element: Element,
) -> Bool {
  conclusion(all, layer, element) is :found and every pigment in candidates {
    not pigment.elements.has(element) or not remains_in(all, layer, pigment)
  }
}

pub spec fn is_unexplained_somewhere(
  all: [Observation],
  candidates: [Pigment],
  element: Element,
) -> Bool {
  any layer: Int? { is_unexplained_in(all, layer, candidates, element) }
}

pub spec fn count_undecided(all: [Observation]) -> Int {
  Element.all.count(element => is_undecided_somewhere(all, element))
}

pub spec fn count_unexplained(all: [Observation], candidates: [Pigment]) -> Int {
  Element.all.count(element => is_unexplained_somewhere(all, candidates, element))
}

// A find that's opposed leaves its element undecided where it was reported, and nothing else does.
pub fn undecided_somewhere(all: [Observation]) -> List<Element> {
  claim every element: Element { result.has(element) == is_undecided_somewhere(all, element) }
  claim result.all_distinct(element => element) and result.size == count_undecided(all)

  said = Set.of(all)
  opposed = elements_of(all, it => it.outcome is :found and has_opponent(said, it))
  prove every it in all {
    if it.outcome is :found and has_opponent(said, it) {
      conclusion(all, it.layer, it.element) is :undecided
    }
  }

  elements_where(element => opposed.has(element))
}

pub fn unexplained_somewhere(all: [Observation], candidates: [Pigment]) -> List<Element> {
  claim every element: Element {
    result.has(element) == is_unexplained_somewhere(all, candidates, element)
  }

  claim result.all_distinct(element => element)
  claim result.size == count_unexplained(all, candidates)

  // Where nothing is reported, nothing is found.
  layers = Set.of(all.map(it => it.layer) + [none]).into_list()
  prove every layer: Int? {
    layers.has(layer) or (layer is not none and every it in all { it.layer != layer })
  }

  var gathered = List<Element>()
  for done, layer in layers {
    invariant every element: Element {
      gathered.has(element)
        == any earlier in layers[..done] { is_unexplained_in(all, earlier, candidates, element) }
    }

    gathered.append(unexplained_in(all, layer, candidates))
  }

  prove every element: Element {
    gathered.has(element) == is_unexplained_somewhere(all, candidates, element)
  }

  elements_where(element => gathered.has(element))
}

fn unexplained_in(all: [Observation], layer: Int?, candidates: [Pigment]) -> List<Element> {
  claim every element: Element {
    result.has(element) == is_unexplained_in(all, layer, candidates, element)
  }

  reasoning.unexplained(reports_for(all, layer), candidates)
}

// ## What's flagged in one layer, or in the whole spot

spec fn is_explained_in(
  all: [Observation],
  layer: Int,
  candidates: [Pigment],
  element: Element,
) -> Bool {
  conclusion(all, layer, element) is :found
    and not is_unexplained_in(all, layer, candidates, element)
}

spec fn is_unexplained_in_its_layers(
  all: [Observation],
  candidates: [Pigment],
  element: Element,
) -> Bool {
  (any layer: Int { conclusion(all, layer, element) is :found })
    and every layer: Int { not is_explained_in(all, layer, candidates, element) }
}

pub spec fn is_flagged(
  all: [Observation],
  layer: Int?,
  candidates: [Pigment],
  element: Element,
) -> Bool {
  is_unexplained_in(all, layer, candidates, element)
    or (layer is none and is_unexplained_in_its_layers(all, candidates, element))
}

// The whole spot keeps a pigment that a layer rules out, since another layer may hold it. But that
// pigment can't account for an element that's known only from layers that rule it out.
pub fn flagged_in(all: [Observation], layer: Int?, candidates: [Pigment]) -> List<Element> {
  claim every element: Element {
    result.has(element) == is_flagged(all, layer, candidates, element)
  }

  own = unexplained_in(all, layer, candidates)
  if layer is not none { return own }

  layers = Set.of(all.filter_map(it => it.layer)).into_list()
  prove every number: Int {
    layers.has(number) or every it in all { it.layer != number }
  }

  var found = List<Element>(), explained = List<Element>()
  for done, number in layers {
    invariant every element: Element {
      found.has(element)
        == any earlier in layers[..done] { conclusion(all, earlier, element) is :found }
    }

    invariant every element: Element {
      explained.has(element)
        == any earlier in layers[..done] { is_explained_in(all, earlier, candidates, element) }
    }

    (found_here, explained_here) = found_and_explained(all, number, candidates)
    found.append(found_here)
    explained.append(explained_here)
  }

  prove every element: Element {
    found.has(element) == any number: Int { conclusion(all, number, element) is :found }
  }

  prove every element: Element {
    explained.has(element) == any number: Int { is_explained_in(all, number, candidates, element) }
  }

  elements_where(it => own.has(it) or (found.has(it) and not explained.has(it)))
}

fn found_and_explained(
  all: [Observation],
  layer: Int,
  candidates: [Pigment],
) -> (List<Element>, List<Element>) {
  claim every element: Element {
    result.0.has(element) == (conclusion(all, layer, element) is :found)
  }

  claim every element: Element {
    result.1.has(element) == is_explained_in(all, layer, candidates, element)
  }

  reports = reports_for(all, layer)
  found = reasoning.elements_with(reports, :found)
  unexplained_here = reasoning.unexplained(reports, candidates)
  explained = found.filter(it => not unexplained_here.has(it))
  (found, explained)
}

// ## The harm that must never happen

// `more` has one more finding, of an absence in a layer. Other layers conclude just what they did.
// The whole spot loses no pigment, and no element that has an unopposed find outside that layer.
pub proof fn absence_stays_in_its_layer(
  all: [Observation],
  more: [Observation],
  absence: Observation,
  element: Element,
) {
  require absence.outcome is :absent and absence.layer is not none
  require every it: Observation { more.has(it) == (all.has(it) or it == absence) }
  claim every other: Int {
    absence.layer == other or conclusion(more, other, element) == conclusion(all, other, element)
  }

  claim (conclusion(more, none, element) is :absent) == (conclusion(all, none, element) is :absent)
  claim every find in all {
    if is_find(find, none, element) and find.layer != absence.layer and not is_opposed(all, find) {
      conclusion(more, none, element) is :found
    }
  }
}

// `contents` is what's really there. What it has under none is in no layer that has been listed.
spec fn holds(contents: [(Int?, Element)], layer: Int?, element: Element) -> Bool {
  any (where_it_is, what) in contents {
    what == element and (layer is none or where_it_is == layer)
  }
}

pub proof fn true_findings_never_mislead(
  all: [Observation],
  contents: [(Int?, Element)],
  layer: Int?,
  pigment: Pigment,
) {
  require every it in all {
    it.outcome is :not_testable or (it.outcome is :found) == holds(contents, it.layer, it.element)
  }

  claim every element: Element { conclusion(all, layer, element) is not :undecided }
  claim if pigment.elements.all(element => holds(contents, layer, element)) {
    remains_in(all, layer, pigment)
  }
}

spec fn is_marked(
  all: [Observation],
  layer: Int?,
  candidates: [Pigment],
  pigment: Pigment,
  element: Element,
) -> Bool {
  conclusion(all, layer, element) is :found
    and not is_flagged(all, layer, candidates, element)
    and pigment.elements.has(element)
    and remains_in(all, layer, pigment)
    and every other in candidates {
      other.id == pigment.id or not other.elements.has(element) or not remains_in(all, layer, other)
    }
}

// That's what the reasoning marks, when it's given what `reports_for` and `flagged_in` claim to
// return.
pub proof fn reasoning_gives_marks(
  all: [Observation],
  layer: Int?,
  candidates: [Pigment],
  reports: [Report],
  flags: [Element],
  pigment: Pigment,
  element: Element,
) {
  require every it: Element { verdict(reports, it) == conclusion(all, layer, it) }
  require every it: Element { flags.has(it) == is_flagged(all, layer, candidates, it) }
  claim reasoning.explained_only_by(reports, candidates, flags, pigment).has(element)
    == is_marked(all, layer, candidates, pigment, element)

  prove every other in candidates {
    reasoning.remains(reports, other) == remains_in(all, layer, other)
  }

  prove reasoning.remains(reports, pigment) == remains_in(all, layer, pigment)
}

// A star for the whole spot never passes off a layer's element as a pigment that it can't be.
pub proof fn whole_spot_marks_only_what_a_layer_does(
  all: [Observation],
  candidates: [Pigment],
  pigment: Pigment,
  element: Element,
  found_in: Int,
) {
  require candidates.all_distinct(it => it.id) and candidates.has(pigment)
  require conclusion(all, found_in, element) is :found
  claim if is_marked(all, none, candidates, pigment, element) {
    any layer: Int { is_marked(all, layer, candidates, pigment, element) }
  }

  // A layer keeps no pigment that the whole spot has ruled out, so it has no other explanation.
  prove every layer: Int {
    every other: Element {
      if conclusion(all, none, other) is :absent { conclusion(all, layer, other) is :absent }
    }
  }
}
