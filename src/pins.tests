// With the whole picture in view, every pin is whole, clear of the buttons, and at its true place.
import test_tabs { BoundingBox, BrowserTab, css, wait }
import server/scenarios
import ./main { play }
import ./spots { Details }
import ./state { Thousandths }
import ./helpers/accounts { signed_in }
import ./helpers/lab { add_painting }

with scenarios, test_tabs

type Place = (Thousandths, Thousandths)

fn open_painting(places: [Place], width: Int) -> BrowserTab {
  admin = signed_in("admin")
  id = add_painting(admin, "Lemons")
  for (across, down) in places {
    _ = admin.send(Server.spots.mark(id, Details { description: "Sky", across, down }))
  }

  tab = admin.open_tab("/paintings/{id}")
  tab.resize(width, 900)
  tab
}

fn is_inside(inner: BoundingBox, outer: BoundingBox) -> Bool {
  outer.x <= inner.x
    and outer.y <= inner.y
    and inner.x + inner.width <= outer.x + outer.width
    and inner.y + inner.height <= outer.y + outer.height
}

fn middle_of(box: BoundingBox) -> (F64, F64) { (box.x + box.width / 2.0, box.y + box.height / 2.0) }

// `within` is the part of the screen that has the picture.
fn check_pins(tab: BrowserTab, within: Str, places: [Place]) {
  frames = tab.bounding_boxes(css("{within} :is(.framed, .zoomable-frame)"))
  any_button = css("{within} button")
  buttons = if tab.count(any_button) > 0 { tab.bounding_boxes(any_button) } else { [] }
  picture = tab.bounding_box(css("{within} .blank-canvas"))
  pins = tab.bounding_boxes(css("{within} .placed > *"))
  expect pins.size == places.size and not frames.is_empty()
  for i, pin in pins {
    expect frames.all(frame => is_inside(pin, frame))
    expect not buttons.any(button => button.overlaps(pin))
    (x, y) = middle_of(pin)
    expect (x - picture.x - picture.width * F64(places[i].0) / 1000.0).abs() < 1.0
    expect (y - picture.y - picture.height * F64(places[i].1) / 1000.0).abs() < 1.0
  }
}

test "pins at the corners, and near the bottom right, are whole and clear of the buttons" {
  set_time_limit(2m)
  places: List<Place> = [(0, 0), (1000, 0), (0, 1000), (1000, 1000), (950, 950)]
  play(() => {
    tab = open_painting(places, each(1360, 390))
    check_pins(tab, ".study", places)

    // The last two are close, and pins are round.
    pins = tab.bounding_boxes(css(".placed > *"))
    (corner, near) = (middle_of(pins[3]), middle_of(pins[4]))
    (dx, dy) = (corner.0 - near.0, corner.1 - near.1)
    expect (dx * dx + dy * dy).sqrt() >= pins[3].width
  })
}

// Most pins that can be hidden are at an edge, or close to one.
type Share = start | near_start(u8) | anywhere(Thousandths) | near_end(u8) | end
type Shares = List<(Share, Share)> where 1 <= it.size <= 6
type Width = Int where 320 <= it <= 1920

fn thousandths_of(share: Share) -> Thousandths {
  Thousandths.of(match share {
    :start => 0
    :near_start(gap) => Int(gap)
    :anywhere(place) => place
    :near_end(gap) => 1000 - Int(gap)
    :end => 1000
  }) else never
}

test "every pin can be seen, wherever it is, on each screen that has the picture" (
  shares: Shares,
  width: Width,
) {
  set_time_limit(5m)
  places = shares.map(((across, down)) => (thousandths_of(across), thousandths_of(down)))
  play(() => {
    tab = open_painting(places, width)
    check_pins(tab, ".study", places)
    tab.visit("{tab.address()}/spots/1")
    check_pins(tab, "aside", places)

    // The dialog has the others' pins, and then a crosshair for this one.
    for target in ["Manage the spot", "Move or rename it"] { tab.click(target) }
    wait(1s)
    check_pins(tab, "dialog", places[1..] + places[..1])
  })
}
