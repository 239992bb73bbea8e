import test_tabs { BrowserTab, css }
import server/scenarios { TestClient, move_clock, wait }
import ../share/reasoning { reports_of }
import ./findings { Revisions }
import ./main { play }
import ./studies
import ./helpers/accounts { analyst, senior }
import ./helpers/lab { add_painting, mark_spot, middle }
import ./helpers/measurements { record, reporting, withdraw_newest }
import ./helpers/overlap { Lags, at_once }

with scenarios

fn numbers(client: TestClient, painting_id: Str) -> List<Int> {
  client.send(Server.studies.one(painting_id)).spots.map(spot => spot.number)
}

test "spots that are marked at once get different numbers, counted for each painting" (lags: Lags) {
  set_time_limit(2m)
  play(() => {
    sam = senior("sam")
    (lemons, harbor) = (add_painting(sam, "Lemons"), add_painting(sam, "Harbor"))
    analysts = ["ann", "bo", "cy"].map(name => analyst(name))
    expect at_once(3, lags, i => mark_spot(analysts[i], lemons)).sorted() == [1, 2, 3]

    expect mark_spot(sam, harbor) == 1
    expect mark_spot(sam, "nothing") fails e and e.message == "There's no such painting."
  })
}

test "a removed spot's number isn't used again" {
  play(() => {
    sam = senior("sam")
    id = add_painting(sam, "Lemons")
    (_, second) = (mark_spot(sam, id), mark_spot(sam, id))
    sam.send(Server.spots.remove(id, second, Seen.of(middle("Sky"))))
    expect mark_spot(sam, id) == 3 and numbers(sam, id) == [1, 3]
    expect sam.send(Server.spots.correct(id, 2, Edit.of(middle("Sky"), middle("Sea")))) fails e
      and e.message == "Spot 2 has been removed."
  })
}

test "a spot is changed only by whoever marked it or a senior scientist, as they last saw it" {
  play(() => {
    (sam, ann, bo) = (senior("sam"), analyst("ann"), analyst("bo"))
    id = add_painting(sam, "Lemons")
    _ = mark_spot(ann, id)
    offers =
      [copy sam, copy ann, copy bo].map(it => it.send(Server.studies.one(id)).spots[0].may_change)
    expect offers == [true, true, false]

    correction = Server.spots.correct(id, 1, Edit.of(middle("Sky"), middle("Sea")))
    removal = Server.spots.remove(id, 1, Seen.of(middle("Sky")))
    expect bo.send(correction) fails e and e.kind is :forbidden
    expect bo.send(removal) fails e and e.kind is :forbidden
    _ = sam.send(correction)
    expect ann.send(removal) fails e and e.code == "changed_elsewhere"
    ann.send(Server.spots.remove(id, 1, Seen.of(middle("Sea"))))
    expect numbers(bo, id).is_empty()
  })
}

test "its marker can't change a spot under a colleague's finding" {
  play(() => {
    (ann, bo) = (analyst("ann"), analyst("bo"))
    id = add_painting(senior("sam"), "Lemons")
    bo.send(reporting(id, reports_of(found: [:titanium]), at: mark_spot(ann, id)))
    renaming = Server.spots.correct(id, 1, Edit.of(middle("Sky"), middle("Modern retouching")))
    expect ann.send(renaming) fails e and e.kind is :forbidden
  })
}

test "if a correction races a colleague's first finding, just one of them succeeds" (lags: Lags) {
  set_time_limit(2m)
  play(() => {
    (ann, bo) = (analyst("ann"), analyst("bo"))
    id = add_painting(senior("sam"), "Lemons")
    ann.send(reporting(id, reports_of(found: [:lead]), at: mark_spot(ann, id)))
    replies = at_once(2, lags, i => {
      if i == 0 {
        ann.post_call(Server.spots.correct(id, 1, Edit.of(middle("Sky"), middle("Sea"))))
      } else {
        bo.post_call(reporting(id, reports_of(found: [:tin])))
      }
    })

    expect replies.count(reply => reply.status() == 200) == 1
    changes = bo.send(Server.spots.corrections(id, 1))
    details = bo.send(Server.studies.one(id)).spots[0].details
    if replies[0].status() == 200 {
      expect details == middle("Sea") and changes.map(it => copy it.was) == [middle("Sky")]
      expect replies[1].contains("Spot 1 has been corrected since you began.")
      expect record(bo, id).all(measurement => not measurement.is_own)
    } else {
      expect replies[0].status() == 403 and details == middle("Sky") and changes.is_empty()
    }
  })
}

// ## Through the page

test "the record shows each change to a spot that has findings, and no other" with test_tabs {
  set_time_limit(2m)
  play(() => {
    (sam, ann, bo) = (senior("Sam"), analyst("Ann"), analyst("Bo"))
    id = add_painting(sam, "Lemons")
    _ = ann.send(Server.spots.mark(id, Details { description: "Skye", across: 200, down: 100 }))
    tab = ann.open_tab("/paintings/{id}/spots/1")
    correct_by_form(tab, "Description", "Sky")
    expect tab.is_visible("Spot 1: Sky") and tab.count(css(".corrections")) == 0

    ann.send(reporting(id, reports_of(found: [:lead]), seen: Revisions { spot: 1 }))
    correct_by_form(tab, "From the left", "250")
    first = "Ann changed it from “Sky” at 20% across, 10% down."
    expect tab.texts(css(".corrections li span")) == [first]

    for target in ["Manage the spot", "Move or rename it"] { tab.click(target) }
    tab.type("Description", "Modern retouching")
    bo.send(reporting(id, reports_of(found: [:titanium]), seen: Revisions { spot: 2 }))
    withdraw_newest(bo, id)
    wait(15s)
    tab.click("Save")
    expect tab.has_text(css("dialog"), "only a senior scientist can change this spot.")
    tab.click("Cancel")
    expect tab.is_visible("Spot 1: Sky") and not tab.is_visible("Manage the spot")

    move_clock(2h)
    office = sam.open_tab("/paintings/{id}/spots/1")
    for _ in 1..=2 { correct_by_form(office, "Description", "Modern retouching") }
    correct_by_form(office, "From the top", "125")
    expect office.texts(css(".corrections li span")) == [
      first,
      "Sam changed it from “Sky” at 25% across, 10% down.",
      "Sam changed it from “Modern retouching” at 25% across, 10% down.",
    ]
    expect office.is_visible("It's now “Modern retouching” at 25% across, 12.5% down.")
    expect office.texts(css(".corrections small"))
      == ["Mar 1, 2027, 9:00 AM", "Mar 1, 2027, 11:00 AM", "Mar 1, 2027, 11:00 AM"]
    expect sam.send(Server.spots.corrections(id, mark_spot(sam, id))).is_empty()
  })
}

fn correct_by_form(tab: BrowserTab, field: Str, text: Str) {
  for target in ["Manage the spot", "Move or rename it"] { tab.click(target) }
  tab.type(field, text)
  tab.click("Save")
  expect tab.count(css("dialog")) == 0
}

test "a spot is pinned where the picture was clicked, and can be moved and removed" with test_tabs {
  play(() => {
    ann = analyst("ann")
    id = add_painting(senior("sam"), "Lemons")
    tab = ann.open_tab("/paintings/{id}")
    tab.click("Mark a spot")
    tab.type("Description", "Sky")
    picture = css("dialog .pinboard")
    box = tab.bounding_box(picture)
    tab.point_at(picture, box.width / 4.0, box.height * 0.6)
    tab.pointer_down()
    tab.pointer_up()
    tab.click("Add the spot")
    expect tab.is_visible("Spot 1: Sky")
    Details { across, down, .. } = ann.send(Server.studies.one(id)).spots[0].details
    expect 247 <= across <= 253 and 597 <= down <= 603  // That's within a pixel.

    tab.click("Manage the spot")
    tab.click("Move or rename it")
    tab.type("From the left", "900")
    tab.type("From the top", "125")
    tab.click("Save")
    tab.click("Lemons")
    expect tab.attribute(css(".placed"), "style") == "left: 90%; top: 12.5%;"

    tab.click("Spot 1")
    tab.click("Manage the spot")
    tab.click("Remove it")
    tab.click("Remove")
    expect tab.address() == "/paintings/{id}" and tab.count(css(".pin")) == 0
  })
}

test "Next and Previous step over a spot that has been removed" with test_tabs {
  play(() => {
    sam = senior("sam")
    id = add_painting(sam, "Lemons")
    for _ in 1..=3 { _ = mark_spot(sam, id) }
    sam.send(Server.spots.remove(id, 2, Seen.of(middle("Sky"))))
    tab = sam.open_tab("/paintings/{id}/spots/1")
    expect tab.is_disabled("Previous spot")
    tab.click("Next spot")
    expect tab.is_visible("Spot 3: Sky") and tab.is_disabled("Next spot")
    tab.click("Previous spot")
    expect tab.is_visible("Spot 1: Sky")
    tab.visit("/paintings/{id}/spots/2")
    expect tab.is_visible("Spot 2 has been removed.")
  })
}
