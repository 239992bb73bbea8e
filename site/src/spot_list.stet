// A painting's spots, each with what's been concluded there.
import ../../share/conclusions { Conclusions }
import ../../share/pigment { Pigment }
import ../../share/standing { concern }
import ../../src/studies { Spot, Study }
import ./gist { Gist }

pub view SpotList(study: Study) {
  if study.spots.is_empty() {
    <p class="empty">"Mark the first spot, and then report what your instrument finds there."</p>
  }
  <ul class="spots">
    for spot in study.spots {
      <li>
        <span class="pin {concern(spot.observations, study.candidates).name}">"{spot.number}"</span>
        <div class="body">
          <a href="/paintings/{study.painting.id}/spots/{spot.number}">
            {spot.details.description}
          </a>
          if spot.observations.is_empty() {
            <small class="muted">"No findings yet"</small>
          } else {
            <Overview spot={spot} candidates={study.candidates}/>
          }
        </div>
      </li>
    }
  </ul>
}

// The warnings take in every layer. The rest is of the whole spot.
view Overview(spot: Spot, candidates: List<Pigment>) {
  live whole = Conclusions(spot.observations, none, candidates)
  live left = @whole.remaining()

  <small class="muted count">"{@left.size} of {candidates.size} possible"</small>
  <div class="row"><Gist spot={spot} concluded={@whole} warns_of_layers={true}/></div>
}
