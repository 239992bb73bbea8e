// What's concluded at one place, which is a layer or the whole spot. The page's views go by this.
import ./diagram { Diagram }
import ./elements { Element }
import ./mixtures { Part }
import ./next_test { Advice }
import ./pigment { Pigment }
import ./reasoning { Report, Verdict }
import ./standing { Standing }
import ./strata { Observation, conclusion, is_flagged }

// Only `new` can make one, so its reports and its flags are always of the same place.
pub type Conclusions {
  pub readonly layer: Int?,  // none for the whole spot
  pub readonly candidates: List<Pigment>,
  pub readonly flagged: List<Element>,
  reports: List<Report>,
}

// `all` is every finding that stands at the spot, in any layer.
pub fn Conclusions.new(all: [Observation], layer: Int?, candidates: [Pigment]) -> Conclusions {
  claim result.layer == layer and result.candidates == candidates
  claim every element: Element { result.verdict(element) == conclusion(all, layer, element) }
  claim every element: Element {
    result.flagged.has(element) == is_flagged(all, layer, candidates, element)
  }

  Conclusions {
    layer,
    candidates,
    flagged: strata.flagged_in(all, layer, candidates),
    reports: strata.reports_for(all, layer),
  }
}

// ## Elements

pub fn Conclusions.verdict(self, element: Element) -> Verdict {
  reasoning.verdict(@reports, element)
}

pub fn Conclusions.elements_with(self, wanted: Verdict) -> List<Element> {
  reasoning.elements_with(@reports, wanted)
}

// ## Pigments

pub fn Conclusions.remaining(self) -> List<Pigment> { reasoning.remaining(@reports, @candidates) }

pub fn Conclusions.ruled_out(self) -> List<Pigment> {
  @candidates.filter(pigment => not reasoning.is_possible(@reports, pigment))
}

// Returns the elements whose absence rules the pigment out.
pub fn Conclusions.missing_elements(self, pigment: Pigment) -> List<Element> {
  reasoning.missing_elements(@reports, pigment)
}

pub fn Conclusions.explained_only_by(self, pigment: Pigment) -> List<Element> {
  reasoning.explained_only_by(@reports, @candidates, @flagged, pigment)
}

// Returns the candidates that alone explain a finding.
pub fn Conclusions.marked(self) -> List<Pigment> {
  @candidates.filter(pigment => not @explained_only_by(pigment).is_empty())
}

pub fn Conclusions.standing_of(self, pigment: Pigment) -> Standing {
  standing.standing_of(@reports, @candidates, @flagged, pigment)
}

// ## The drawing, the mixtures and the next test

pub fn Conclusions.drawing(self) -> Diagram { Diagram(@reports, @candidates, @flagged) }

// This is none if the search was too long.
pub fn Conclusions.simplest_mixtures(self) -> List<List<Part>>? {
  mixtures.smallest(@reports, @candidates, @flagged)
}

pub fn Conclusions.advice(self) -> Advice { next_test.advice(@reports, @candidates) }
