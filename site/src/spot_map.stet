// A painting's photograph, with its spots pinned to it.
import extra/zoomable { Zoomable }
import ../../share/standing { concern }
import ../../src/studies { Painting, Study }
import ./picture { Photo }

// The children are pins, which don't grow with the picture as it's enlarged.
pub view ZoomablePhoto(painting: Painting, children: view(), on.point: (Int, Int)) {
  var zoom = zoomable.Zoom.new()

  <Zoomable label="Photograph" zoom={edit @zoom} class="framed">
    <div class="mount">
      <div
        class="pinboard"
        role="presentation"
        style.--zoom="{@zoom.scale}"
        on.click={on.point((thousandths(event.x, event.width), thousandths(event.y, event.height)))}
      >
        <Photo painting={painting}/>
        children()
      </div>
    </div>
  </Zoomable>
}

fn thousandths(offset: F64, length: F64) -> Int {
  (1000.0 * offset / max(length, 1.0)).round().to_int_clamped(0, 1000)
}

pub view Pins(study: Study, current: Int? = none) {
  for spot in study.spots {
    <Placed across={spot.details.across} down={spot.details.down}>
      <a
        class="pin {concern(spot.observations, study.candidates).name}"
        href="/paintings/{study.painting.id}/spots/{spot.number}"
        aria-label="Spot {spot.number}"
        aria-current={if current == spot.number { "page" }}
        data-tip={spot.details.description}
      >
        "{spot.number}"
      </a>
    </Placed>
  }
}

pub view Placed(across: Int, down: Int, children: view()) {
  <span class="placed" style.left="{F64(across) / 10.0}%" style.top="{F64(down) / 10.0}%">
    children()
  </span>
}
