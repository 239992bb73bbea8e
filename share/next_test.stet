// Which element is most worth testing next.
import ./elements { Element, elements_where }
import ./pigment { Pigment }
import ./reasoning { Report, is_disputed, is_reported, remains }

// How an element divides the remaining candidates. `was_tried` says that an instrument couldn't
// test for it.
pub data Split { key element: Element, with_it: Size, without_it: Size, was_tried: Bool }

pub fn Split.unevenness(self) -> Int {
  claim result == max(@with_it, @without_it) - min(@with_it, @without_it)

  (Int(@with_it) - @without_it).abs()
}

spec fn has_no_result(reports: [Report], element: Element) -> Bool {
  not is_reported(reports, element, :found) and not is_reported(reports, element, :absent)
}

spec fn count_with(pigments: [Pigment], element: Element) -> Int {
  pigments.count(pigment => pigment.elements.has(element))
}

// In a tie, an element that no instrument has failed on comes first, and then the heavier one,
// which more instruments can see.
spec fn is_better(a: Split, b: Split) -> Bool {
  if a.unevenness() != b.unevenness() {
    a.unevenness() < b.unevenness()
  } else if a.was_tried != b.was_tried {
    b.was_tried
  } else {
    a.element.number() > b.element.number()
  }
}

// Returns every untested element that's in some of the remaining candidates but not in all. The
// first is the suggestion.
pub fn suggestions(reports: [Report], candidates: [Pigment]) -> List<Split> {
  spec left = candidates.filter(pigment => remains(reports, pigment))
  claim every split in result {
    has_no_result(reports, split.element)
      and split.with_it == count_with(left, split.element)
      and split.with_it + split.without_it == left.size
      and split.with_it > 0
      and split.without_it > 0
      and split.was_tried == is_reported(reports, split.element, :not_testable)
  }

  claim every element: Element {
    if has_no_result(reports, element) and 0 < count_with(left, element) < left.size {
      result.map(split => split.element).has(element)
    }
  }

  claim every split in result { result[0].unevenness() <= split.unevenness() }
  claim every later in 0..result.size {
    every earlier in 0..later { is_better(result[earlier], result[later]) }
  }

  possible = reasoning.remaining(reports, candidates)
  var elements = elements_where(element => is_worth_testing(reports, possible, element))
  elements.sort_by(element => {
    split = split_by(reports, possible, element)
    (split.unevenness(), split.was_tried, -element.number())
  })

  prove elements.all_distinct(element => element)
  prove every a: Element {
    every b: Element { a == b or a.number() != b.number() }
  }

  prove every element: Element {
    if is_worth_testing(reports, possible, element) { elements.has(element) }
  }

  elements.map(element => split_by(reports, possible, element))
}

// `test` has the runners-up too. `use_structure` is for a method such as Raman.
pub type Advice = test(List<Split>) | settle(Split) | use_structure | nothing_to_divide

// Whether the element is in some of the remaining candidates, but not in all.
spec fn divides(left: [Pigment], element: Element) -> Bool {
  0 < count_with(left, element) < left.size
}

pub fn advice(reports: [Report], candidates: [Pigment]) -> Advice {
  spec left = candidates.filter(pigment => remains(reports, pigment))
  spec can_test = any element: Element {
    has_no_result(reports, element) and divides(left, element)
  }

  spec can_settle = any element: Element {
    is_disputed(reports, element) and divides(left, element)
  }

  claim match result {
    :test(splits) => can_test and splits == suggestions(reports, candidates)
    :settle(_) => not can_test and can_settle
    :use_structure => not can_test and not can_settle and left.size >= 2
    :nothing_to_divide => left.size < 2
  }

  // No other undecided element divides them more evenly, or as evenly while being heavier.
  claim if result is :settle(best) {
    is_disputed(reports, best.element)
      and divides(left, best.element)
      and best.with_it == count_with(left, best.element)
      and best.with_it + best.without_it == left.size
      and every other: Element {
        if is_disputed(reports, other) and divides(left, other) {
          (best.unevenness(), -best.element.number())
            <= ((2 * count_with(left, other) - left.size).abs(), -other.number())
        }
      }
  }

  splits = suggestions(reports, candidates)
  if not splits.is_empty() { return :test(splits) }
  possible = reasoning.remaining(reports, candidates)
  if possible.size < 2 { return :nothing_to_divide }
  disputed = elements_where(element => is_worth_settling(reports, possible, element))
  best = disputed.min_by(
    element => (split_by(reports, possible, element).unevenness(), -element.number())
  ) else return :use_structure
  prove disputed.has(best) and is_disputed(reports, best) and divides(left, best)
  :settle(split_by(reports, possible, best))
}

fn is_worth_settling(reports: [Report], possible: [Pigment], element: Element) -> Bool {
  claim result == (is_disputed(reports, element) and divides(possible, element))

  reasoning.verdict(reports, element) is :undecided
    and 0 < split_by(reports, possible, element).with_it < possible.size
}

fn is_worth_testing(reports: [Report], possible: [Pigment], element: Element) -> Bool {
  claim result
    == (has_no_result(reports, element) and 0 < count_with(possible, element) < possible.size)

  reasoning.verdict(reports, element) is :untested | :not_testable
    and 0 < split_by(reports, possible, element).with_it < possible.size
}

fn split_by(reports: [Report], possible: [Pigment], element: Element) -> Split {
  with_it = possible.count(pigment => pigment.elements.has(element))
  was_tried = reasoning.verdict(reports, element) is :not_testable
  Split { element, with_it, without_it: possible.size - with_it, was_tried }
}
