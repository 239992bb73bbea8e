// What an analyst has marked on the periodic table, before it's reported.
import ./elements { Element }
import ./instruments { Instrument }
import ./reasoning { Report }
import ./strata { Observation, opposes }

// `rest` has the elements that "Mark the rest absent" covers. What becomes of those depends on the
// instrument and the layer, which may be chosen afterward.
pub data Marks { by_hand: List<Report> = [], rest: List<Element> = [] }

// `own` is what the analyst has already reported from that instrument, anywhere at the spot.
pub fn Marks.reports(
  self,
  instrument: Instrument,
  layer: Int?,
  own: [Observation],
) -> List<Report> {
  claim every report in @by_hand { result.has(report) }

  // The harm: only a mark that was made by hand can call an element absent that the instrument
  // can't see, or oppose the analyst's other marks and findings.
  claim every report in result {
    @by_hand.has(report)
      or (@rest.has(report.element)
        and (report.outcome is :not_testable or instrument.can_see(report.element))
        and not mentions(@by_hand, report.element)
        and every earlier in own {
          (earlier.layer != layer or earlier.element != report.element)
            and not opposes(
              Observation { layer, element: report.element, outcome: :absent },
              earlier,
            )
        })
  }

  // An absence for the whole spot would oppose a find in any layer.
  skipped = own.filter(it => it.layer == layer or (layer is none and it.outcome is :found))
  left = @rest.filter(element => {
    not mentions(@by_hand, element) and not skipped.any(it => it.element == element)
  })

  @by_hand + left.map(element => Report {
    element,
    outcome: if instrument.can_see(element) { :absent } else { :not_testable },
  })
}

fn mentions(reports: [Report], element: Element) -> Bool {
  claim result == any report in reports { report.element == element }

  reports.any(report => report.element == element)
}

pub fn Marks.clear(edit self, element: Element) {
  @by_hand.retain(report => report.element != element)
  @rest.retain(other => other != element)
}
