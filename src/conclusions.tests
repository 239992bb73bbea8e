// These read back what the page concludes at a spot without layers, and compare it with answers
// that were worked out by hand. layer_conclusions.tests has those that have layers.
import test_tabs { becomes_true, css }
import server/scenarios
import ../share/elements { Element }
import ../share/instruments { Instrument }
import ../share/pigment { Composition, PigmentName }
import ../share/reasoning { reports_of }
import ../share/samples { Evidence, Library, Metal, ids, library_of, reports_from }
import ./main { play }
import ./paintings
import ./studies
import ./helpers/accounts { analyst, senior, signed_in }
import ./helpers/lab { painting_with_spot, small_study }
import ./helpers/library { add_pigment }
import ./helpers/measurements { reporting, withdraw_newest }
import ./helpers/screen { drawn_links, links }

with scenarios, test_tabs

test "a spot with no findings has every candidate, and no links" {
  play(() => {
    sam = senior("sam")
    tab = sam.open_tab("/paintings/{small_study(sam)}/spots/1")
    expect tab.is_visible("5 of 5 pigments still possible") and tab.count(css(".unlinked li")) == 5
    expect tab.count(css(".diagram")) == 0 and tab.count(css(".ruled-out")) == 0
  })
}

test "findings are linked to the pigments that could explain them, in a mixture" {
  play(() => {
    sam = senior("sam")
    id = small_study(sam)
    sam.send(reporting(id, reports_of(found: [:lead, :copper], absent: [:arsenic])))
    tab = sam.open_tab("/paintings/{id}/spots/1")
    expect tab.is_visible("4 of 5 pigments still possible")
    expect tab.texts(css(".elements .symbol")) == ["Pb", "Cu"]
    expect tab.texts(css(".pigments .pigment-label"))
      == ["Lead white", "Lead-tin yellow", "Azurite"]
    expect tab.texts(css(".marked .pigment-label")) == ["Azurite"]
    expect tab.texts(css(".mark")) == ["Alone explains copper"]
    expect tab.texts(css(".unlinked li")) == ["Vermilion"]
    expect tab.texts(css(".ruled-out li > *")) == ["Orpiment", "no As"]

    // Two elements are level with 250 and 750, and three pigments with 166, 500 and 833.
    expect links(tab, "shared")
      == ["M0 250 C50 250 50 166 100 166", "M0 250 C50 250 50 500 100 500"]
    expect links(tab, "only") == ["M0 750 C50 750 50 833 100 833"]

    tab.click(css(".elements li:nth-of-type(1) button"))
    expect tab.texts(css("li.faded .pigment-label")) == ["Azurite"]
  })
}

test "a colleague's opposing finding brings pigments back, until they withdraw it" {
  play(() => {
    (ann, bo) = (analyst("ann"), analyst("bo"))
    id = small_study(senior("sam"))
    ann.send(reporting(id, reports_of(absent: [:sulfur])))
    tab = ann.open_tab("/paintings/{id}/spots/1")
    expect tab.texts(css(".ruled-out s")) == ["Orpiment", "Vermilion"]

    bo.send(reporting(id, reports_of(found: [:sulfur]), instrument: :pixe))
    expect becomes_true(15s, () => tab.is_visible("5 of 5 pigments still possible"))
    expect links(tab, "undecided").size == 2 and tab.texts(css(".elements small")) == ["undecided"]
    expect tab.has_text(css(".alert"), "Found by bo (PIXE), but absent for ann (XRF).")

    withdraw_newest(bo, id)
    expect becomes_true(15s, () => tab.is_visible("3 of 5 pigments still possible"))
    expect tab.count(css(".alert")) == 0
  })
}

test "a dispute names only those whose findings stand, and colors the spot's pin" {
  play(() => {
    (sam, ann, bo) = (senior("sam"), analyst("ann"), analyst("bo"))
    id = small_study(sam)
    sam.send(reporting(id, reports_of(found: [:tin])))
    withdraw_newest(sam, id)
    ann.send(reporting(id, reports_of(found: [:tin]), instrument: :libs))
    for client in [bo, copy sam] { client.send(reporting(id, reports_of(absent: [:tin]))) }
    tab = ann.open_tab("/paintings/{id}/spots/1")
    expect tab.has_text(
      css(".alert"),
      "Found by ann (LIBS), but absent for bo (XRF) and sam (XRF).",
    )
    expect tab.texts(css("a.pin.undecided")) == ["1"]
  })
}

test "a found element that no remaining candidate contains is flagged, with the reason" {
  play(() => {
    sam = senior("sam")
    id = small_study(sam)
    sam.send(reporting(id, reports_of(found: [:mercury, :zinc, :lead], absent: [:sulfur])))
    tab = sam.open_tab("/paintings/{id}/spots/1")
    expect tab.texts(css(".alert div > *")) == [
      "Mercury was found, but no candidate explains it",
      "Vermilion contains it, but is ruled out by the absence of sulfur.",
      "Zinc was found, but no candidate explains it",
      "It may come from a filler, the ground, or a pigment that isn't among the candidates.",
    ]
    expect tab.texts(css(".elements small")) == ["found", "unexplained", "unexplained"]

    _ = add_pigment(sam, "Zinc white", [:zinc])
    expect becomes_true(15s, () => tab.texts(css(".mark")) == ["Alone explains zinc"])
    expect tab.count(css(".alert")) == 1
  })
}

test "the suggested test follows the findings, until nothing divides what's left" {
  play(() => {
    sam = senior("sam")
    id = small_study(sam)
    sam.send(reporting(id, reports_of(found: [:lead], not_testable: [:sulfur])))
    tab = sam.open_tab("/paintings/{id}/spots/1")
    expect tab.texts(css(".suggestion strong")) == ["Sulfur"]
    expect tab.has_text(css(".suggestion"), "that rules out 2 of the 5.")
    expect tab.texts(css(".sides small")) == ["2 with it", "3 without"]
    expect tab.count(css(".sides > div:first-child .swatch")) == 2
    expect tab.texts(css(".sides > div:first-child li")) == ["Orpiment", "Vermilion"]
    expect tab.texts(css(".sides > div:last-child li"))
      == ["Azurite", "Lead white", "Lead-tin yellow"]
    expect tab.has_text(css(".next-test"), "It wasn't testable for sam (XRF).")
    expect tab.texts(css(".runners-up li > *")) == ["Hg", "1 of 5", "Sn", "1 of 5", "As", "1 of 5"]

    sam.send(
      reporting(id, reports_of(found: [:tin], absent: [:sulfur, :copper]), instrument: :pixe)
    )
    tab.reload()
    expect tab.has_text(
      css(".next-test"),
      "No untested element divides the 2 pigments that remain.",
    )
  })
}

test "a dispute that would divide what's left is worth settling, before turning to Raman" {
  play(() => {
    (sam, ann, bo) = (senior("sam"), analyst("ann"), analyst("bo"))
    id = painting_with_spot(sam)
    _ = add_pigment(sam, "Lead white", [:lead])
    _ = add_pigment(sam, "Lead-tin yellow", [:lead, :tin])
    ann.send(reporting(id, reports_of(found: [:lead, :tin])))
    bo.send(reporting(id, reports_of(absent: [:tin])))
    tab = sam.open_tab("/paintings/{id}/spots/1")
    expect not tab.has_text(css(".next-test"), "Raman")
    expect tab.texts(css(".suggestion strong")) == ["Settle the dispute over tin"]

    _ = add_pigment(sam, "Naples yellow", [:lead, :antimony])
    expect becomes_true(15s, () => tab.texts(css(".suggestion strong")) == ["Antimony"])
    ann.send(reporting(id, reports_of(found: [:antimony])))
    bo.send(reporting(id, reports_of(absent: [:antimony])))
    tab.reload()
    expect tab.texts(css(".suggestion strong")) == ["Settle the dispute over antimony"]
    expect tab.has_text(css(".suggestion"), "that rules out 1 of the 3.")
  })
}

test "a dispute over an element that every candidate has still leaves Raman" {
  play(() => {
    (sam, bo) = (senior("sam"), analyst("bo"))
    id = painting_with_spot(sam)
    for name in ["Lead white", "Red lead"] {
      _ = add_pigment(sam, PigmentName.of(name) else never, [:lead])
    }

    sam.send(reporting(id, reports_of(found: [:lead])))
    bo.send(reporting(id, reports_of(absent: [:lead])))
    tab = sam.open_tab("/paintings/{id}/spots/1")
    expect tab.has_text(css(".next-test"), "Raman") and tab.count(css(".suggestion")) == 0
  })
}

test "the simplest mixture is listed, and pressing it picks out its pigments" {
  play(() => {
    sam = senior("sam")
    id = small_study(sam)
    sam.send(reporting(id, reports_of(found: [:lead, :tin, :sulfur, :zinc])))
    tab = sam.open_tab("/paintings/{id}/spots/1")
    expect tab.has_text(
      css(".mixtures"),
      "at least 2 pigments to explain what was found, apart from zinc.",
    )
    expect tab.texts(css(".part:nth-of-type(1) .pigment-label")) == ["Lead-tin yellow"]
    expect tab.texts(css(".part:nth-of-type(2) .pigment-label")) == ["Orpiment", "Vermilion"]
    tab.click(css(".mixture"))
    expect tab.texts(css("li.faded .pigment-label")) == ["Lead white"]
  })
}

test "three mixtures are listed, and the rest are counted" {
  play(() => {
    sam = senior("sam")
    id = small_study(sam)
    _ = add_pigment(sam, "Bronze powder", [:copper, :tin])
    _ = add_pigment(sam, "Leaded glass", [:copper, :lead])
    sam.send(reporting(id, reports_of(found: [:lead, :tin, :copper])))
    tab = sam.open_tab("/paintings/{id}/spots/1")

    // Any two of the three that have two elements will do, and so will azurite with lead-tin
    // yellow, or lead white with bronze powder.
    expect tab.count(css(".mixture")) == 3 and tab.is_visible("And 2 more of the same size.")
  })
}

test "the page says so if there are too many mixtures to list" {
  play(() => {
    sam = senior("sam")
    id = painting_with_spot(sam)

    // Each trio of elements can be explained in three ways, which makes 6,561 in all.
    found = Element.all[20..44]
    for trio in found.chunks(3) {
      for left_out in trio {
        name = PigmentName.of("No {left_out.name}") else never
        _ = add_pigment(sam, name, Composition.of(trio.filter(it => it != left_out)) else never)
      }
    }

    sam.send(reporting(id, reports_of(found: found)))
    tab = sam.open_tab("/paintings/{id}/spots/1")
    expect tab.has_text(css(".mixtures"), "There are too many combinations to list.")
  })
}

test "the drawing isn't left faded when the element that was picked is withdrawn" {
  play(() => {
    (sam, ann) = (senior("sam"), analyst("ann"))
    id = small_study(sam)
    sam.send(reporting(id, reports_of(found: [:copper])))
    ann.send(reporting(id, reports_of(found: [:lead])))
    tab = sam.open_tab("/paintings/{id}/spots/1")
    tab.click(css(".elements li:nth-of-type(1) button"))
    withdraw_newest(ann, id)
    expect becomes_true(15s, () => tab.texts(css(".elements .symbol")) == ["Cu"])
    expect tab.count(css("li.faded")) == 0
  })
}

test "a pigment that's set aside explains nothing on that painting, until it's brought back" {
  play(() => {
    (sam, ann) = (senior("sam"), analyst("ann"))
    (id, other_id) = (small_study(sam), painting_with_spot(sam))
    ann.send(reporting(id, reports_of(found: [:copper])))
    tab = sam.open_tab("/paintings/{id}")
    for target in ["Choose candidates", "Azurite", "Done", "Spot 1"] { tab.click(target) }
    expect tab.is_visible("4 of 4 pigments still possible")
    expect tab.is_visible("Set aside for this painting, and so not considered: Azurite.")
    expect ann.send(Server.studies.one(other_id)).candidates.size == 5

    anns_tab = ann.open_tab("/paintings/{id}/spots/1")
    expect anns_tab.has_text(css(".alert"), "Azurite could explain it, but was set aside")
    expect anns_tab.count(css(".alert button")) == 0
    azurite = copy ann.send(Server.studies.one(id)).set_aside[0].id
    expect ann.send(Server.paintings.set_candidate(azurite, id, true)) fails e
      and e.kind is :forbidden

    tab.click("Make Azurite a candidate")
    expect tab.texts(css(".mark")) == ["Alone explains copper"]
  })
}

test "a spot's screen draws the right links, whatever the library" (
  library: Library,
  evidence: Evidence,
) {
  set_time_limit(5m)
  pigments = library_of(library)
  absent = Metal.all.filter(metal => evidence[Int(metal)] is :absent).map(metal => metal.element)

  // The first pigment is set aside.
  candidates = pigments[min(pigments.size, 1)..]
  left = candidates.filter(pigment => not pigment.elements.any(element => absent.has(element)))
  var expected = List<Text>(), marked = Set<Text>(), warnings = List<Text>()
  for metal in Metal.all {
    sources = ids(left.filter(pigment => pigment.elements.has(metal.element)))
    kind = match evidence[Int(metal)] {
      :found | :found_by_some => if sources.size == 1 { "only" } else { "shared" }
      :disputed => "undecided"
      :absent | :not_testable | :nothing => continue
    }

    for name in sources { expected.push("{metal.element.symbol} to {name}: {kind}") }
    if kind == "only" { marked.add(sources[0]) }
    if kind == "undecided" {
      warnings.push("{metal.element.title()} is undecided")
    } else if sources.is_empty() {
      warnings.push("{metal.element.title()} was found, but no candidate explains it")
    }
  }

  play(() => {
    admin = signed_in("admin")
    id = painting_with_spot(admin)
    for place, pigment in pigments {
      pigment_id = add_pigment(admin, pigment.name, pigment.elements)
      if place == 0 {
        admin.send(Server.paintings.set_candidate(pigment_id, id, false))
      }
    }

    // The instruments take turns, so that none repeats itself.
    for turn, report in reports_from(evidence) {
      admin.send(reporting(id, [report], instrument: Instrument.all[turn % 3]))
    }

    tab = admin.open_tab("/paintings/{id}/spots/1")
    expect drawn_links(tab).sorted() == expected.sorted()
    expect tab.texts(css(".marked .pigment-label")).sorted() == marked.into_list().sorted()
    expect tab.texts(css(".alert strong")).sorted() == warnings.sorted()
    expect tab.texts(css(".ruled-out s"))
      == ids(candidates.filter(pigment => not left.has(pigment)))
  })
}
