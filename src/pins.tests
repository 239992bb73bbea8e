// With the whole picture in view, every pin is whole, clear of the buttons, and at its true place.
import test_tabs { BoundingBox, BrowserTab, css }
import server/scenarios
import ./account { signed_in }
import ./main { play }
import ./paintings { add_painting }
import ./spots { Details }
import ./state { Thousandths }

with scenarios, test_tabs

type Place = (Thousandths, Thousandths)

fn open_painting(places: [Place], width: Int) -> BrowserTab {
  admin = signed_in("admin")
  id = add_painting(admin, "Lemons")
  for (across, down) in places {
    _ = admin.send(Server.spots.mark(id, Details { description: "Sky", across, down }))
  }

  tab = admin.open_tab("/paintings/{id}")
  tab.resize(width, 900)
  tab
}

fn is_inside(inner: BoundingBox, outer: BoundingBox) -> Bool {
  outer.x <= inner.x
    and outer.y <= inner.y
    and inner.x + inner.width <= outer.x + outer.width
    and inner.y + inner.height <= outer.y + outer.height
}

fn middle_of(box: BoundingBox) -> (F64, F64) { (box.x + box.width / 2.0, box.y + box.height / 2.0) }

// `within` is the part of the screen that has the picture.
fn check_pins(tab: BrowserTab, within: Str, places: [Place]) {
  frames = tab.bounding_boxes(css("{within} :is(.framed, .zoomable-frame)"))
  buttons = tab.bounding_boxes(css("{within} button"))
  picture = tab.bounding_box(css("{within} .blank-canvas"))
  pins = tab.bounding_boxes(css("{within} .placed > *"))
  expect pins.size == places.size and not frames.is_empty()
  for i, pin in pins {
    expect frames.all(frame => is_inside(pin, frame))
    expect not buttons.any(button => button.overlaps(pin))
    (x, y) = middle_of(pin)
    expect (x - picture.x - picture.width * F64(places[i].0) / 1000.0).abs() < 1.0
    expect (y - picture.y - picture.height * F64(places[i].1) / 1000.0).abs() < 1.0
  }
}

test "pins at the corners, and near the bottom right, are whole and clear of the buttons" {
  set_time_limit(2m)
  places: List<Place> = [(0, 0), (1000, 0), (0, 1000), (1000, 1000), (950, 950)]
  play(() => {
    tab = open_painting(places, each(1360, 390))
    check_pins(tab, ".study", places)

    // The last two are close, and pins are round.
    pins = tab.bounding_boxes(css(".placed > *"))
    (corner, near) = (middle_of(pins[3]), middle_of(pins[4]))
    (dx, dy) = (corner.0 - near.0, corner.1 - near.1)
    expect (dx * dx + dy * dy).sqrt() >= pins[3].width
  })
}
