// Moving a measurement to another layer, or to the whole spot. That's `move` in findings.stet.
import calls { Edit, Seen }
import test_tabs { BrowserTab, becomes_true, css, in_row, role }
import server/scenarios { anonymous, kill, move_clock, start, wait }
import ../share/reasoning { reports_of }
import ../share/strata { observed_in }
import ./findings { Measurement, Place, Reports, Revisions }
import ./layers
import ./main { play }
import ./spots
import ./helpers/accounts { newcomer, signed_in }
import ./helpers/lab {
  Lab, add_layer, ground, layered_lab, mark_spot, middle, paint, painting_with_spot,
}
import ./helpers/measurements { moving, newest, record, reporting, sheet_rows, standing }
import ./helpers/overlap { Lags, at_once }
import ./helpers/screen { Shown, begin_move, choose, move_to, shown, tally }

with scenarios

test "a move takes what stands of one measurement, and is dated when it's made" {
  play(() => {
    Lab { ann, bo, id, .. } = layered_lab()
    reports = reports_of(found: [:lead, :copper], not_testable: [:sodium])
    bo.send(reporting(id, reports, instrument: :pixe, layer: paint))
    bo.send(reporting(id, reports_of(absent: [:tin]), instrument: :pixe, layer: paint))
    ann.send(reporting(id, reports_of(found: [:lead]), instrument: :pixe, layer: ground))
    first = copy record(bo, id)[2]
    bo.send(Server.findings.withdraw(id, 1, [copy first.id]))
    withdrawn = copy record(bo, id)[2].findings[0]
    move_clock(2h)

    bo.send(moving(id, first, ground))
    [moved, _, _, left] = record(bo, id) else never
    expect moved.instrument is :pixe and moved.moved_from == Place { layer: paint }
    expect moved.reported_at > first.reported_at + 2h and left.moved_from is none
    expect left.findings[0] == withdrawn and left.findings[1].withdrawn_at == moved.reported_at
    expect sheet_rows(ann, id) == [
      "Bo: Pb found in Paint, withdrawn",
      "Bo: Cu found in Paint, withdrawn",
      "Bo: Na not testable in Paint, withdrawn",
      "Bo: Sn absent in Paint",
      "Ann: Pb found in Ground",
      "Bo: Cu found in Ground",
      "Bo: Na not testable in Ground",
    ]
  })
}

test "nobody else moves it, and it goes only to another place that's there" {
  play(() => {
    Lab { sam, ann, bo, id } = layered_lab()
    bo.send(reporting(id, reports_of(found: [:lead]), layer: paint))
    measurement = newest(bo, id)
    to_ground = moving(id, measurement, ground)
    for other in [copy ann, sam, signed_in("admin")] {
      expect other.send(to_ground) fails e
        and e.message == "Only the analyst who reported a measurement can move it."
    }

    expect anonymous().send(to_ground) fails e and e.kind is :signed_out
    expect newcomer("nell").send(to_ground) fails e and e.code == "newcomer"
    expect bo.send(moving(id, measurement, paint)) fails e
      and e.message == "That measurement is already in that place."
    ann.send(Server.layers.remove(id, 1, ground, Seen.of("Ground")))
    expect bo.send(to_ground) fails e and e.message == "The layer “Ground” has been removed."
    expect bo.send(moving(id, measurement, 3)) fails e and e.message == "There's no such layer."
    expect bo.send(
      Server.findings.move(id, mark_spot(bo, id), measurement.id, none, Revisions {})
    ) fails e and e.message == "There's no such measurement."
    expect sheet_rows(bo, id) == ["Bo: Pb found in Paint"]
  })
}

test "a move that would repeat a finding is refused whole, until one of the two is withdrawn" {
  play(() => {
    Lab { bo, id, .. } = layered_lab()
    bo.send(reporting(id, reports_of(found: [:lead, :copper, :tin], absent: [:mercury])))
    bo.send(reporting(id, reports_of(found: [:lead, :copper, :mercury]), layer: paint))
    bo.send(reporting(id, reports_of(found: [:tin]), instrument: :pixe, layer: paint))
    before = record(bo, id)
    to_paint = moving(id, before[2], paint)
    expect bo.send(to_paint) fails e
      and e.message
        == "That would repeat what you've already reported there from this instrument: lead, copper. Withdraw each from one measurement or the other first."
    expect record(bo, id) == before

    (lead_there, copper_here) = (before[1].findings[0], before[2].findings[1])
    bo.send(Server.findings.withdraw(id, 1, [copy lead_there.id, copy copper_here.id]))
    bo.send(to_paint)
    expect standing(bo, id)
      == observed_in(paint, reports_of(found: [:copper, :mercury, :tin, :lead, :tin], absent: [
        :mercury,
      ]))
  })
}

test "a move is refused if its spot or its new layer has changed since it was begun" {
  play(() => {
    Lab { sam, bo, id, .. } = layered_lab()
    bo.send(reporting(id, reports_of(found: [:lead])))
    measurement = newest(bo, id)
    _ = sam.send(Server.layers.rename(id, 1, ground, Edit.of("Ground", "Size")))
    expect bo.send(moving(id, measurement, ground)) fails e
      and e.message == "The layer has been renamed “Size” since you began."
    _ = sam.send(Server.spots.correct(id, 1, Edit.of(middle("Sky"), middle("Sea"))))
    expect bo.send(moving(id, measurement, paint)) fails e
      and e.message == "Spot 1 has been corrected since you began."
    bo.send(moving(id, measurement, ground, seen: Revisions { spot: 1, layer: 1 }))
    expect sheet_rows(bo, id) == ["Bo: Pb found, withdrawn", "Bo: Pb found in Size"]
  })
}

// The store's time stands still for a while after the clock is set back.
test "each move makes a measurement of its own, even at the same moment as another" {
  play(() => {
    Lab { bo, id, .. } = layered_lab()
    bo.send(reporting(id, reports_of(found: [:lead])))
    bo.send(reporting(id, reports_of(found: [:tin])))
    move_clock(-50s)
    bo.send(reporting(id, reports_of(found: [:zinc]), layer: paint))
    for measurement in record(bo, id)[1..] { bo.send(moving(id, measurement, paint)) }
    in_paint = record(bo, id).filter(it => it.layer == paint)
    expect in_paint.size == 3 and in_paint.all(it => it.reported_at == in_paint[0].reported_at)
  })
}

test "what the record shows as one measurement is moved as one, even if it opposes itself" {
  play(() => {
    Lab { bo, id, .. } = layered_lab()
    move_clock(-50s)
    bo.send(reporting(id, reports_of(found: [:tin])))
    bo.send(reporting(id, reports_of(absent: [:tin])))
    [both] = record(bo, id) else never
    bo.send(moving(id, both, paint))
    expect standing(bo, id) == observed_in(paint, reports_of(found: [:tin], absent: [:tin]))
  })
}

test "of two moves at once just one is saved, and it can't go to a layer that's removed" (
  lags: Lags,
) {
  set_time_limit(3m)
  play(() => {
    admin = signed_in("admin")
    id = painting_with_spot(admin)
    for name in ["Paint", "Ground"] { _ = add_layer(admin, id, name) }
    reports = reports_of(found: [:lead], absent: [:tin])
    admin.send(reporting(id, reports))
    measurement = newest(admin, id)
    removal = Server.layers.remove(id, 1, ground, Seen.of("Ground"))
    requests = [moving(id, measurement, paint), moving(id, measurement, ground), removal]
    saved = at_once(3, lags, i => admin.post_call(requests[i])).map(it => it.status() == 200)
    expect saved == [true, false, true] or saved == [false, true, false]
    expect standing(admin, id) == observed_in(if saved[0] { paint } else { ground }, reports)
  })
}

test "a move is saved whole and once, even if the server crashes or its disk fails" {
  set_time_limit(3m)
  play(() => {
    admin = signed_in("admin")
    id = painting_with_spot(admin)
    layer = add_layer(admin, id, "Paint")
    reports = reports_of(found: [:lead], absent: [:tin])
    admin.send(reporting(id, reports))
    move = moving(id, newest(admin, id), layer)
    same_call = admin.with_header("idempotency-key", "first")
    _ = simulate(() => same_call.post_call(move))
    expect [none, some(layer)].any(place => standing(admin, id) == observed_in(place, reports))

    same_call.send(move)
    kill()
    start([])
    expect standing(admin, id) == observed_in(layer, reports) and record(admin, id).size == 2
  })
}

// ## Through the page

const titles: List<Text> = ["Whole spot", "Paint", "Ground"]

// Returns the untested elements that "Test next" lists, which are at most four.
fn untested(tab: BrowserTab, title: Str) -> List<Text> {
  choose(tab, title)
  tab.texts(css(":is(.suggestion, .runners-up) .symbol")).sorted()
}

test "a cross-section that's moved to its layer no longer disputes the whole spot's calcium"
    with test_tabs {
  set_time_limit(2m)
  play(() => {
    Lab { ann, bo, id, .. } = layered_lab()
    ann.send(reporting(id, reports_of(found: [:lead, :copper, :calcium])))
    reports = Reports.of(reports_of(found: [:lead, :copper], absent: [:calcium])) else never
    section = Measurement { instrument: :sem_eds, reports, note: "Section 4" }
    bo.send(Server.findings.report(id, 1, section, Revisions {}))
    tab = bo.open_tab("/paintings/{id}/spots/1")
    expect shown(tab, "Whole spot").warnings == ["Calcium is undecided"]
    expect tab.texts(css("a.pin.undecided")) == ["1"]
    expect begin_move(tab, "Paint") == ["Move this measurement from the whole spot to Paint?"]
    tab.click("Move")
    expect tab.is_visible("The measurement has been moved.")

    for is_restarted in [false, true] {
      if is_restarted {
        kill()
        start([])
        tab.reload()
      }

      expect titles.all(it => shown(tab, it).warnings.is_empty())
      expect tab.count(css(".pin.undecided")) == 0
      expect tab.texts(css(".not-placed")) == ["Found, but not placed in a layer: calcium."]
      expect shown(tab, "Paint")
        == Shown { ruled_out: ["Chalk", "Gypsum"], marked: ["Azurite", "Lead white"] }
      expect tab.texts(css(".measurement:first-child :is(strong, .badge, .origin, .symbol, .note)"))
        == ["Bo", "SEM-EDS", "Paint", "Moved from the whole spot", "Pb", "Cu", "Ca", "Section 4"]
      expect tab.count(css(".origin")) == 1 and tally(ann) == ["1 spot, 6 findings"]
      expect sheet_rows(ann, id) == [
        "Ann: Pb found", "Ann: Cu found", "Ann: Ca found",
        "Bo: Pb found, withdrawn", "Bo: Cu found, withdrawn", "Bo: Ca absent, withdrawn",
        "Bo: Pb found in Paint", "Bo: Cu found in Paint", "Bo: Ca absent in Paint",
      ]
    }

    tab.click("Lemons")
    expect [2, 3].map(at => tab.name_of(in_row("Chalk", css("td:nth-child({at}) .standing"))))
      == ["Could explain a finding", "Ruled out"]
  })
}

test "what was withdrawn stays behind, and a moved measurement can be moved back, or withdrawn"
    with test_tabs {
  set_time_limit(2m)
  play(() => {
    Lab { sam, bo, id, .. } = layered_lab()
    bo.send(reporting(id, reports_of(found: [:lead, :copper], absent: [:mercury]), layer: paint))
    tab = bo.open_tab("/paintings/{id}/spots/1")
    for target in ["Withdraw copper, found by XRF in Paint", "Withdraw"] { tab.click(target) }
    move_to(tab, "Ground")
    (lead, lead_alone) =
      (Shown { marked: ["Lead white"] }, Shown { ruled_out: ["Vermilion"], marked: ["Lead white"] })
    expect titles.map(it => shown(tab, it)) == [lead, Shown {}, lead_alone]
    expect untested(tab, "Ground") == ["Ca", "Cu", "S"]
    expect untested(tab, "Paint") == ["Ca", "Hg", "Pb", "S"]
    expect tab.texts(css("[role=tab][aria-selected=true] small")) == ["No findings yet"]
    expect tally(bo) == ["1 spot, 2 findings"] and sheet_rows(bo, id).size == 5

    _ = sam.send(Server.layers.rename(id, 1, paint, Edit.of("Paint", "Blue paint")))
    expect becomes_true(15s, () => tab.texts(css(".origin")) == ["Moved from Blue paint"])
    move_to(tab, "Blue paint")
    expect ["Whole spot", "Blue paint", "Ground"].map(it => shown(tab, it))
      == [lead, lead_alone, Shown {}]
    expect tab.texts(css(".origin")) == ["Moved from Ground", "Moved from Blue paint"]
    expect tally(bo) == ["1 spot, 2 findings"] and sheet_rows(bo, id).size == 7

    for target in ["Withdraw all", "Withdraw"] { tab.click(target) }
    expect sheet_rows(bo, id).all(it => it.ends_with("withdrawn"))
      and not tab.is_visible("Move to…")
  })
}

test "an absence that's moved to the whole spot opposes a layer's find" with test_tabs {
  set_time_limit(2m)
  play(() => {
    Lab { ann, bo, id, .. } = layered_lab()
    ann.send(reporting(id, reports_of(found: [:mercury]), layer: paint))
    bo.send(reporting(id, reports_of(absent: [:mercury]), layer: ground))
    hers = copy record(ann, id)[1]
    tab = bo.open_tab("/paintings/{id}/spots/1")
    marked = Shown { marked: ["Vermilion"] }
    expect titles.map(it => shown(tab, it)) == [marked, marked, Shown { ruled_out: ["Vermilion"] }]
    expect begin_move(tab, "Whole spot") == ["Move this measurement from Ground to the whole spot?"]
    tab.click("Move")
    disputed = Shown { warnings: ["Mercury is undecided"] }
    expect titles.map(it => shown(tab, it)) == [disputed, disputed, Shown {}]
    expect untested(tab, "Ground").has("Hg") and record(ann, id)[2] == hers
  })
}

test "a move is offered only to its analyst, at a spot that has layers, and can be canceled"
    with test_tabs {
  set_time_limit(2m)
  play(() => {
    Lab { sam, ann, bo, id } = layered_lab()
    bo.send(reporting(id, reports_of(found: [:lead]), layer: paint))
    for other in [ann, sam, signed_in("admin")] {
      theirs = other.open_tab("/paintings/{id}/spots/1")
      expect theirs.count(css(".measurement")) == 1 and not theirs.is_visible("Move to…")
    }

    tab = bo.open_tab("/paintings/{id}/spots/1")
    tab.click("Move to…")
    expect tab.texts(css("[role=menuitem]")) == ["Whole spot", "Ground"]
    tab.click(role(:menuitem, "Ground"))
    tab.click("Cancel")
    expect sheet_rows(bo, id) == ["Bo: Pb found in Paint"]

    bo.send(reporting(id, reports_of(found: [:lead]), at: mark_spot(bo, id)))
    tab.visit("/paintings/{id}/spots/2")
    expect tab.count(css(".measurement")) == 1 and not tab.is_visible("Move to…")
  })
}

test "a move that's begun in two tabs is refused in the second" with test_tabs {
  set_time_limit(2m)
  play(() => {
    Lab { bo, id, .. } = layered_lab()
    bo.send(reporting(id, reports_of(found: [:copper])))
    address = "/paintings/{id}/spots/1"
    (first, second) = (bo.open_tab(address), bo.open_tab(address))
    _ = begin_move(first, "Paint")
    _ = begin_move(second, "Ground")
    first.click("Move")
    wait(each(0s, 30s))  // By then the second tab has heard of it.
    second.click("Move")
    expect second.screen().contains("Nothing in that measurement still stands.")
    expect sheet_rows(bo, id) == ["Bo: Cu found, withdrawn", "Bo: Cu found in Paint"]
    expect second.texts(css(".measurement .layer")) == ["Paint", "Whole spot"]
    expect [1, 2].map(
      at => second.count(css(".measurement:nth-child({at}) button", text: "Move to…"))
    ) == [1, 0]
  })
}

test "if the layer is renamed while the page is asking, the move is refused once" with test_tabs {
  set_time_limit(2m)
  play(() => {
    Lab { sam, bo, id, .. } = layered_lab()
    bo.send(reporting(id, reports_of(found: [:copper])))
    tab = bo.open_tab("/paintings/{id}/spots/1")
    _ = begin_move(tab, "Ground")
    _ = sam.send(Server.layers.rename(id, 1, ground, Edit.of("Ground", "Size")))
    wait(each(0s, 30s))
    tab.click("Move")
    expect tab.screen().contains("The layer has been renamed “Size” since you began.")
    move_to(tab, "Size")
    expect not tab.screen().contains("since you began")
    expect sheet_rows(bo, id) == ["Bo: Cu found, withdrawn", "Bo: Cu found in Size"]
  })
}

test "a move is saved once and isn't called a failure, whatever the network does" with test_tabs {
  set_time_limit(2m)
  play(() => {
    Lab { bo, id, .. } = layered_lab()
    bo.send(reporting(id, reports_of(found: [:copper])))
    tab = bo.open_tab("/paintings/{id}/spots/1")
    _ = begin_move(tab, "Paint")
    tab.set_network(each(:lost_request(1), :lost_reply(1), :repeat(5s)))
    tab.click("Move")
    expect becomes_true(45s, () => tab.is_visible("The measurement has been moved."))
    wait(10s)
    expect sheet_rows(bo, id) == ["Bo: Cu found, withdrawn", "Bo: Cu found in Paint"]
  })
}

test "on a phone, a measurement can be moved to the last of 20 layers that have long names"
    with test_tabs {
  set_time_limit(2m)
  play(() => {
    Lab { bo, id, .. } = layered_lab()
    names = List.filled_by(18, i => "{i.zero_pad(2)}{"W".repeat(98)}")
    for name in names { _ = add_layer(bo, id, name, under: ground) }
    bo.send(reporting(id, reports_of(found: [:lead, :tin])))
    tab = bo.open_tab("/paintings/{id}/spots/1")
    tab.resize(390, 800)
    for name in names[..2] {
      tab.click("Move to…")
      menu = tab.bounding_box(css("[role=menu]"))
      expect menu.x >= 0.0 and menu.x + menu.width <= 390.0
      expect menu.y >= 0.0 and menu.y + menu.height <= 800.0
      expect not tab.overflows_horizontally(css("[role=menu]"))
      tab.click(role(:menuitem, name))
      expect not tab.overflows_horizontally(css("dialog"))
      tab.click("Move")
    }

    expect tab.texts(css(".origin")) == ["Moved from {names[0]}", "Moved from the whole spot"]
    expect not tab.overflows_horizontally(css("main"))
  })
}
