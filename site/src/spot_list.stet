// A painting's spots, each with what's been concluded there.
import icons { Icon }
import ../../share/pigment { Pigment }
import ../../share/reasoning
import ../../share/standing { concern }
import ../../src/studies { Spot, Study }
import ./paint { PigmentLabel, Symbol, heaviest_first, names_of }

pub view SpotList(study: Study) {
  if study.spots.is_empty() {
    <p class="empty">"Mark the first spot, and then report what your instrument finds there."</p>
  }
  <ul class="spots">
    for spot in study.spots {
      <li>
        <span class="pin {concern(spot.reports, study.candidates).name}">"{spot.number}"</span>
        <div class="body">
          <a href="/paintings/{study.painting.id}/spots/{spot.number}">
            {spot.details.description}
          </a>
          if spot.reports.is_empty() {
            <small class="muted">"No findings yet"</small>
          } else {
            <Conclusions spot={spot} candidates={study.candidates}/>
          }
        </div>
      </li>
    }
  </ul>
}

view Conclusions(spot: Spot, candidates: List<Pigment>) {
  live found = reasoning.elements_with(spot.reports, :found)
  live undecided = reasoning.elements_with(spot.reports, :undecided)
  live unexplained = reasoning.unexplained(spot.reports, candidates)
  live left = reasoning.remaining(spot.reports, candidates)
  live marked =
    @left.filter(it => not reasoning.explained_only_by(spot.reports, candidates, it).is_empty())

  <small class="muted count">"{@left.size} of {candidates.size} possible"</small>
  <div class="row">
    <span class="symbols">
      for element in heaviest_first(@found) key element {
        <Symbol element={element} class="found" class.unexplained={@unexplained.has(element)}/>
      }
    </span>
    for pigment in @marked {
      <span class="marked" data-tip="Alone explains a finding">
        <PigmentLabel pigment={pigment}/><Icon name={icons.star}/>
      </span>
    }
    if not @undecided.is_empty() {
      <span class="badge warning">"Undecided: {names_of(@undecided)}"</span>
    }
    if not @unexplained.is_empty() {
      <span class="badge danger">"Unexplained: {names_of(@unexplained)}"</span>
    }
  </div>
}
