// The kinds of instrument that analysts report from.
import ./elements { Element }

// `lightest` is the lightest element that one usually detects in paint. It's only for advice, and
// never changes what's concluded from a finding.
pub table Instrument | title: Str  | lightest: Element {
  xrf                | "XRF"       | :silicon
  macro_xrf          | "MA-XRF"    | :phosphorus
  sem_eds            | "SEM-EDS"   | :carbon
  pixe               | "PIXE"      | :sodium
  libs               | "LIBS"      | :hydrogen
  la_icp_ms          | "LA-ICP-MS" | :lithium
  other              | "Other"     | :hydrogen
}

pub fn Instrument.can_see(self, element: Element) -> Bool { element.number() >= @lightest.number() }
