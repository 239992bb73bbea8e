// A painting's spots, each with what's been concluded there.
import icons { Icon }
import ../../share/elements { Element }
import ../../share/pigment { Pigment }
import ../../share/reasoning { Report }
import ../../share/standing { concern }
import ../../share/strata
import ../../src/studies { Spot, Study }
import ./paint { PigmentLabel, Symbol, heaviest_first, names_of }

pub view SpotList(study: Study) {
  if study.spots.is_empty() {
    <p class="empty">"Mark the first spot, and then report what your instrument finds there."</p>
  }
  <ul class="spots">
    for spot in study.spots {
      <li>
        <span class="pin {concern(spot.observations, study.candidates).name}">"{spot.number}"</span>
        <div class="body">
          <a href="/paintings/{study.painting.id}/spots/{spot.number}">
            {spot.details.description}
          </a>
          if spot.observations.is_empty() {
            <small class="muted">"No findings yet"</small>
          } else {
            <Conclusions spot={spot} candidates={study.candidates}/>
          }
        </div>
      </li>
    }
  </ul>
}

// The warnings take in every layer. The rest is of the whole spot.
view Conclusions(spot: Spot, candidates: List<Pigment>) {
  live reports = strata.reports_for(spot.observations, none)
  live left = reasoning.remaining(@reports, candidates)

  <small class="muted count">"{@left.size} of {candidates.size} possible"</small>
  <div class="row">
    <Gist
      reports={@reports}
      candidates={candidates}
      undecided={strata.undecided(spot.observations)}
      unexplained={strata.unexplained(spot.observations, candidates)}
    />
  </div>
}

// The found elements, marked pigments and warnings of a spot or a layer, for one row.
pub view Gist(
  reports: List<Report>,
  candidates: List<Pigment>,
  undecided: List<Element>,
  unexplained: List<Element>,
) {
  live found = reasoning.elements_with(reports, :found)
  live marked =
    candidates.filter(it => not reasoning.explained_only_by(reports, candidates, it).is_empty())

  <span class="symbols">
    for element in heaviest_first(@found) key element {
      <Symbol element={element} class="found" class.unexplained={unexplained.has(element)}/>
    }
  </span>
  for pigment in @marked {
    <span class="marked" data-tip="Alone explains a finding">
      <PigmentLabel pigment={pigment}/><Icon name={icons.star}/>
    </span>
  }
  if not undecided.is_empty() {
    <span class="badge warning">"Undecided: {names_of(undecided)}"</span>
  }
  if not unexplained.is_empty() {
    <span class="badge danger">"Unexplained: {names_of(unexplained)}"</span>
  }
}
