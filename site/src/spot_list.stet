// A painting's spots, each with what's been concluded there.
import icons { Icon }
import ../../share/elements { Element }
import ../../share/pigment { Pigment }
import ../../share/reasoning { Report }
import ../../share/standing { concern }
import ../../share/strata
import ../../src/studies { Spot, Study }
import ./paint { PigmentLabel, Symbol, heaviest_first, names_of }
import ./places { in_layer }

pub view SpotList(study: Study) {
  if study.spots.is_empty() {
    <p class="empty">"Mark the first spot, and then report what your instrument finds there."</p>
  }
  <ul class="spots">
    for spot in study.spots {
      <li>
        <span class="pin {concern(spot.observations, study.candidates).name}">"{spot.number}"</span>
        <div class="body">
          <a href="/paintings/{study.painting.id}/spots/{spot.number}">
            {spot.details.description}
          </a>
          if spot.observations.is_empty() {
            <small class="muted">"No findings yet"</small>
          } else {
            <Conclusions spot={spot} candidates={study.candidates}/>
          }
        </div>
      </li>
    }
  </ul>
}

// The warnings take in every layer. The rest is of the whole spot.
view Conclusions(spot: Spot, candidates: List<Pigment>) {
  live all = spot.observations
  live reports = strata.reports_for(@all, none)
  live left = reasoning.remaining(@reports, candidates)

  <small class="muted count">"{@left.size} of {candidates.size} possible"</small>
  <div class="row">
    <Gist
      reports={@reports}
      candidates={candidates}
      flagged={strata.flagged(@all, none, candidates)}
      undecided={by_layer(
        spot,
        strata.undecided(@all),
        layer => reasoning.elements_with(strata.reports_for(@all, layer), :undecided),
      )}
      unexplained={by_layer(
        spot,
        strata.unexplained(@all, candidates),
        layer => strata.flagged(@all, layer, candidates),
      )}
    />
  </div>
}

// `place` is what `in_layer` gives, or is empty if that goes without saying.
pub data Warning { place: Text = "", elements: List<Element> }

// Puts each element under the layers that warn of it, or under the whole spot if none does.
pub fn by_layer(
  spot: Spot,
  elements: [Element],
  warned_of_in: fn(Int) -> List<Element>,
) -> List<Warning> {
  if elements.is_empty() { return [] }
  layers = spot.layers.map(layer => Warning {
    place: in_layer(spot, layer.number),
    elements: warned_of_in(layer.number).filter(element => elements.has(element)),
  })

  rest = elements.filter(element => not layers.any(it => it.elements.has(element)))
  [Warning { place: in_layer(spot, none), elements: rest }] + layers
}

// The found elements, marked pigments and warnings of a spot or a layer, for one row.
pub view Gist(
  reports: List<Report>,
  candidates: List<Pigment>,
  flagged: List<Element>,
  undecided: List<Warning>,
  unexplained: List<Warning>,
) {
  live found = reasoning.elements_with(reports, :found)
  live marked = candidates.filter(
    it => not reasoning.explained_only_by(reports, candidates, flagged, it).is_empty()
  )

  <span class="symbols">
    for element in heaviest_first(@found) key element {
      <Symbol
        element={element}
        class="found"
        class.unexplained={unexplained.any(it => it.elements.has(element))}
      />
    }
  </span>
  for pigment in @marked {
    <span class="marked" data-tip="Alone explains a finding">
      <PigmentLabel pigment={pigment}/><Icon name={icons.star}/>
    </span>
  }
  for i, warning in undecided if not warning.elements.is_empty() key i {
    <span class="badge warning">"Undecided{warning.place}: {names_of(warning.elements)}"</span>
  }
  for i, warning in unexplained if not warning.elements.is_empty() key i {
    <span class="badge danger">"Unexplained{warning.place}: {names_of(warning.elements)}"</span>
  }
}
