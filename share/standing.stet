// A spot in a word: where one pigment stands there, and what most needs someone's attention.
import ./elements { Element }
import ./pigment { Pigment }
import ./reasoning { Report, has_no_rival, is_surely_found, remains }
import ./strata { Observation, is_undecided_somewhere, is_unexplained_somewhere }

pub table Standing | title: Str {
  alone            | "Alone explains a finding"
  linked           | "Could explain a finding"
  possible         | "Not ruled out"
  ruled_out        | "Ruled out"
}

pub fn standing_of(
  reports: [Report],
  candidates: [Pigment],
  flagged: [Element],
  pigment: Pigment,
) -> Standing {
  spec explains_one = any element in pigment.elements { is_surely_found(reports, element) }
  spec explains_one_alone = any element in pigment.elements {
    is_surely_found(reports, element)
      and not flagged.has(element)
      and has_no_rival(reports, candidates, pigment, element)
  }

  claim match result {
    :alone => remains(reports, pigment) and explains_one_alone
    :linked => remains(reports, pigment) and explains_one and not explains_one_alone
    :possible => remains(reports, pigment) and not explains_one
    :ruled_out => not remains(reports, pigment)
  }

  if not reasoning.is_possible(reports, pigment) { return :ruled_out }
  if not reasoning.explained_only_by(reports, candidates, flagged, pigment).is_empty() {
    return :alone
  }

  if pigment.elements.any(it => reasoning.verdict(reports, it) is :found) {
    :linked
  } else {
    :possible
  }
}

// This gives a spot's pin its color.
pub type Concern = unexplained | undecided | no_findings | nothing

pub fn concern(all: [Observation], candidates: [Pigment]) -> Concern {
  spec has_unexplained = any element: Element { is_unexplained_somewhere(all, candidates, element) }
  spec has_dispute = any element: Element { is_undecided_somewhere(all, element) }
  claim (result is :unexplained) == has_unexplained
  claim (result is :undecided) == (has_dispute and not has_unexplained)
  claim (result is :no_findings) == all.is_empty()

  if not strata.unexplained_somewhere(all, candidates).is_empty() { return :unexplained }
  if not strata.undecided_somewhere(all).is_empty() { return :undecided }
  if all.is_empty() { :no_findings } else { :nothing }
}
