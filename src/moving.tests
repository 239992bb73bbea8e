// Moving a measurement through the page. The answers are the ticket's.
import calls { Edit }
import test_tabs { BrowserTab, becomes_true, css, in_row, role }
import server/scenarios { kill, start, wait }
import ../share/reasoning { reports_of }
import ./findings { Measurement, Reports, Revisions }
import ./layers
import ./main { play }
import ./helpers/accounts { signed_in }
import ./helpers/lab { Lab, add_layer, ground, layered_lab, mark_spot, paint }
import ./helpers/measurements { record, reporting, sheet_rows }
import ./helpers/screen { Shown, begin_move, choose, move_to, shown, tally }

with scenarios, test_tabs

const titles: List<Text> = ["Whole spot", "Paint", "Ground"]

// Returns the untested elements that "Test next" lists, which are at most four.
fn untested(tab: BrowserTab, title: Str) -> List<Text> {
  choose(tab, title)
  tab.texts(css(":is(.suggestion, .runners-up) .symbol")).sorted()
}

test "a cross-section that's moved to its layer no longer disputes the whole spot's calcium" {
  set_time_limit(2m)
  play(() => {
    Lab { ann, bo, id, .. } = layered_lab()
    ann.send(reporting(id, reports_of(found: [:lead, :copper, :calcium])))
    reports = Reports.of(reports_of(found: [:lead, :copper], absent: [:calcium])) else never
    section = Measurement { instrument: :sem_eds, reports, note: "Section 4" }
    bo.send(Server.findings.report(id, 1, section, Revisions {}))
    tab = bo.open_tab("/paintings/{id}/spots/1")
    expect shown(tab, "Whole spot").warnings == ["Calcium is undecided"]
    expect tab.texts(css("a.pin.undecided")) == ["1"]
    expect begin_move(tab, "Paint") == ["Move this measurement from the whole spot to Paint?"]
    tab.click("Move")
    expect tab.is_visible("The measurement has been moved.")

    for is_restarted in [false, true] {
      if is_restarted {
        kill()
        start([])
        tab.reload()
      }

      expect titles.all(it => shown(tab, it).warnings.is_empty())
      expect tab.count(css(".pin.undecided")) == 0
      expect tab.texts(css(".not-placed")) == ["Found, but not placed in a layer: calcium."]
      expect shown(tab, "Paint")
        == Shown { ruled_out: ["Chalk", "Gypsum"], marked: ["Azurite", "Lead white"] }
      expect tab.texts(css(".batch:first-child :is(strong, .badge, .origin, .symbol, .note)"))
        == ["Bo", "SEM-EDS", "Paint", "Moved from the whole spot", "Pb", "Cu", "Ca", "Section 4"]
      expect tab.count(css(".origin")) == 1 and tally(ann) == ["1 spot, 6 findings"]
      expect sheet_rows(ann, id) == [
        "Ann: Pb found", "Ann: Cu found", "Ann: Ca found",
        "Bo: Pb found, withdrawn", "Bo: Cu found, withdrawn", "Bo: Ca absent, withdrawn",
        "Bo: Pb found in Paint", "Bo: Cu found in Paint", "Bo: Ca absent in Paint",
      ]
    }

    tab.click("Lemons")
    expect [2, 3].map(at => tab.name_of(in_row("Chalk", css("td:nth-child({at}) .standing"))))
      == ["Could explain a finding", "Ruled out"]
  })
}

test "what was withdrawn stays behind, and a moved measurement can be moved back, or withdrawn" {
  set_time_limit(2m)
  play(() => {
    Lab { sam, bo, id, .. } = layered_lab()
    bo.send(reporting(id, reports_of(found: [:lead, :copper], absent: [:mercury]), layer: paint))
    tab = bo.open_tab("/paintings/{id}/spots/1")
    for target in ["Withdraw copper, found by XRF in Paint", "Withdraw"] { tab.click(target) }
    move_to(tab, "Ground")
    (lead, lead_alone) =
      (Shown { marked: ["Lead white"] }, Shown { ruled_out: ["Vermilion"], marked: ["Lead white"] })
    expect titles.map(it => shown(tab, it)) == [lead, Shown {}, lead_alone]
    expect untested(tab, "Ground") == ["Ca", "Cu", "S"]
    expect untested(tab, "Paint") == ["Ca", "Hg", "Pb", "S"]
    expect tab.texts(css("[role=tab][aria-selected=true] small")) == ["No findings yet"]
    expect tally(bo) == ["1 spot, 2 findings"] and sheet_rows(bo, id).size == 5

    _ = sam.send(Server.layers.rename(id, 1, paint, Edit.of("Paint", "Blue paint")))
    expect becomes_true(15s, () => tab.texts(css(".origin")) == ["Moved from Blue paint"])
    move_to(tab, "Blue paint")
    expect ["Whole spot", "Blue paint", "Ground"].map(it => shown(tab, it))
      == [lead, lead_alone, Shown {}]
    expect tab.texts(css(".origin")) == ["Moved from Ground", "Moved from Blue paint"]
    expect tally(bo) == ["1 spot, 2 findings"] and sheet_rows(bo, id).size == 7

    for target in ["Withdraw all", "Withdraw"] { tab.click(target) }
    expect sheet_rows(bo, id).all(it => it.ends_with("withdrawn"))
      and not tab.is_visible("Move to…")
  })
}

test "an absence that's moved to the whole spot opposes a layer's find" {
  set_time_limit(2m)
  play(() => {
    Lab { ann, bo, id, .. } = layered_lab()
    ann.send(reporting(id, reports_of(found: [:mercury]), layer: paint))
    bo.send(reporting(id, reports_of(absent: [:mercury]), layer: ground))
    hers = copy record(ann, id)[1]
    tab = bo.open_tab("/paintings/{id}/spots/1")
    marked = Shown { marked: ["Vermilion"] }
    expect titles.map(it => shown(tab, it)) == [marked, marked, Shown { ruled_out: ["Vermilion"] }]
    expect begin_move(tab, "Whole spot") == ["Move this measurement from Ground to the whole spot?"]
    tab.click("Move")
    disputed = Shown { warnings: ["Mercury is undecided"] }
    expect titles.map(it => shown(tab, it)) == [disputed, disputed, Shown {}]
    expect untested(tab, "Ground").has("Hg") and record(ann, id)[2] == hers
  })
}

test "a move is offered only to its analyst, at a spot that has layers, and can be canceled" {
  set_time_limit(2m)
  play(() => {
    Lab { sam, ann, bo, id } = layered_lab()
    bo.send(reporting(id, reports_of(found: [:lead]), layer: paint))
    for other in [ann, sam, signed_in("admin")] {
      theirs = other.open_tab("/paintings/{id}/spots/1")
      expect theirs.count(css(".batch")) == 1 and not theirs.is_visible("Move to…")
    }

    tab = bo.open_tab("/paintings/{id}/spots/1")
    tab.click("Move to…")
    expect tab.texts(css("[role=menuitem]")) == ["Whole spot", "Ground"]
    tab.click(role(:menuitem, "Ground"))
    tab.click("Cancel")
    expect sheet_rows(bo, id) == ["Bo: Pb found in Paint"]

    bo.send(reporting(id, reports_of(found: [:lead]), at: mark_spot(bo, id)))
    tab.visit("/paintings/{id}/spots/2")
    expect tab.count(css(".batch")) == 1 and not tab.is_visible("Move to…")
  })
}

test "a move that's begun in two tabs is refused in the second" {
  set_time_limit(2m)
  play(() => {
    Lab { bo, id, .. } = layered_lab()
    bo.send(reporting(id, reports_of(found: [:copper])))
    address = "/paintings/{id}/spots/1"
    (first, second) = (bo.open_tab(address), bo.open_tab(address))
    _ = begin_move(first, "Paint")
    _ = begin_move(second, "Ground")
    first.click("Move")
    wait(each(0s, 30s))  // By then the second tab has heard of it.
    second.click("Move")
    expect second.screen().contains("Nothing in that measurement still stands.")
    expect sheet_rows(bo, id) == ["Bo: Cu found, withdrawn", "Bo: Cu found in Paint"]
    expect second.texts(css(".batch .layer")) == ["Paint", "Whole spot"]
    expect [1, 2].map(at => second.count(css(".batch:nth-child({at}) button", text: "Move to…")))
      == [1, 0]
  })
}

test "if the layer is renamed while the page is asking, the move is refused once" {
  set_time_limit(2m)
  play(() => {
    Lab { sam, bo, id, .. } = layered_lab()
    bo.send(reporting(id, reports_of(found: [:copper])))
    tab = bo.open_tab("/paintings/{id}/spots/1")
    _ = begin_move(tab, "Ground")
    _ = sam.send(Server.layers.rename(id, 1, ground, Edit.of("Ground", "Size")))
    wait(each(0s, 30s))
    tab.click("Move")
    expect tab.screen().contains("The layer has been renamed “Size” since you began.")
    move_to(tab, "Size")
    expect not tab.screen().contains("since you began")
    expect sheet_rows(bo, id) == ["Bo: Cu found, withdrawn", "Bo: Cu found in Size"]
  })
}

test "a move is saved once and isn't called a failure, whatever the network does" {
  set_time_limit(2m)
  play(() => {
    Lab { bo, id, .. } = layered_lab()
    bo.send(reporting(id, reports_of(found: [:copper])))
    tab = bo.open_tab("/paintings/{id}/spots/1")
    _ = begin_move(tab, "Paint")
    tab.set_network(each(:lost_request(1), :lost_reply(1), :repeat(5s)))
    tab.click("Move")
    expect becomes_true(45s, () => tab.is_visible("The measurement has been moved."))
    wait(10s)
    expect sheet_rows(bo, id) == ["Bo: Cu found, withdrawn", "Bo: Cu found in Paint"]
  })
}

test "on a phone, a measurement can be moved to the last of 20 layers that have long names" {
  set_time_limit(2m)
  play(() => {
    Lab { bo, id, .. } = layered_lab()
    names = List.filled_by(18, i => "{i.zero_pad(2)}{"W".repeat(98)}")
    for name in names { _ = add_layer(bo, id, name, under: ground) }
    bo.send(reporting(id, reports_of(found: [:lead, :tin])))
    tab = bo.open_tab("/paintings/{id}/spots/1")
    tab.resize(390, 800)
    for name in names[..2] {
      tab.click("Move to…")
      menu = tab.bounding_box(css("[role=menu]"))
      expect menu.x >= 0.0 and menu.x + menu.width <= 390.0
      expect menu.y >= 0.0 and menu.y + menu.height <= 800.0
      expect not tab.overflows_horizontally(css("[role=menu]"))
      tab.click(role(:menuitem, name))
      expect not tab.overflows_horizontally(css("dialog"))
      tab.click("Move")
    }

    expect tab.texts(css(".origin")) == ["Moved from {names[0]}", "Moved from the whole spot"]
    expect not tab.overflows_horizontally(css("main"))
  })
}
