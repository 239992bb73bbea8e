// Adding, renaming and removing layers. What's concluded in them is in layer_conclusions.tests.
import test_tabs { BrowserTab, becomes_true, css }
import server/scenarios { anonymous, move_clock }
import ../share/reasoning { reports_of }
import ../share/strata { observed_in }
import ./findings { Revisions }
import ./main { play }
import ./spots
import ./studies
import ./helpers/accounts { analyst, newcomer, senior, signed_in }
import ./helpers/lab {
  Lab, add_layer, ground, layer_names, layered_lab, mark_spot, middle, paint, painting_with_spot,
}
import ./helpers/measurements { layer_column, reporting, withdraw_from }
import ./helpers/overlap { Lags, at_once }
import ./helpers/screen { choose }

with scenarios

test "anyone inserts a layer, which only they or a senior scientist can change" {
  play(() => {
    Lab { sam, ann, bo, id } = layered_lab()
    added = add_layer(bo, id, "Underpaint", under: paint)
    expect layer_names(ann, id) == ["Paint", "Underpaint", "Ground"]
    offers = ann.send(Server.studies.one(id)).spots[0].layers.map(layer => layer.may_change)
    expect offers == [true, false, true]

    renaming = Server.layers.rename(id, 1, added, Edit.of("Underpaint", "Undercoat"))
    removal = Server.layers.remove(id, 1, added, Seen.of("Underpaint"))
    expect ann.send(renaming) fails e and e.kind is :forbidden
    expect ann.send(removal) fails e and e.kind is :forbidden
    _ = bo.send(renaming)
    expect sam.send(removal) fails e and e.code == "changed_elsewhere"
    sam.send(Server.layers.remove(id, 1, added, Seen.of("Undercoat")))
    expect layer_names(ann, id) == ["Paint", "Ground"]
    expect add_layer(bo, id, "Size", under: added) fails e
      and e.message == "The layer “Undercoat” has been removed."
    expect add_layer(bo, id, "Undercoat") == 4
  })
}

test "a layer's name isn't blank, and doesn't read like another's at that spot" {
  expect LayerName.of(" \u{a0}") is none and LayerName.of("é".repeat(101)) is none
  play(() => {
    Lab { ann, bo, id, .. } = layered_lab()
    for name in [" paint ", "Pa\u{ad}int", "\u{ad}"] {
      expect add_layer(bo, id, name) fails e and e.kind is :invalid
    }

    expect ann.send(Server.layers.rename(id, 1, ground, Edit.of("Ground", "PAINT"))) fails e
      and e.message == "This spot already has a layer named “Paint”."
    _ = ann.send(Server.layers.rename(id, 1, paint, Edit.of("Paint", "PAINT")))
    _ = add_layer(bo, id, "é".repeat(100))
    _ = bo.send(Server.layers.add(id, mark_spot(bo, id), NewLayer { name: "Ground", under: none }))
  })
}

test "of three who add the 20th layer at once, just one succeeds" (lags: Lags) {
  set_time_limit(3m)
  play(() => {
    admin = signed_in("admin")
    id = painting_with_spot(admin)
    for i in 1..=20 { _ = add_layer(admin, id, "Coat {i}") }
    admin.send(Server.layers.remove(id, 1, 1, Seen.of("Coat 1")))
    replies = at_once(3, lags, i => {
      name = LayerName.of("Glaze {i}") else never
      admin.post_call(Server.layers.add(id, 1, NewLayer { name, under: none }))
    })

    expect replies.count(reply => reply.status() == 200) == 1
    expect replies.count(reply => reply.contains("A spot can have at most 20 layers.")) == 2
    expect layer_names(admin, id).size == 20
  })
}

// Each goes by a position in the stack as it stands.
type Step = insert(u8) | remove(u8)
type Steps = List<Step> where it.size <= 12

test "the stack is as a plain list would be, after any insertions and removals" (steps: Steps) {
  set_time_limit(3m)
  play(() => {
    admin = signed_in("admin")
    id = painting_with_spot(admin)
    var stack = List<(Int, LayerName)>()
    for turn, step in steps {
      match step {
        :insert(drawn) => {
          (at, name) = (Int(drawn) % (stack.size + 1), LayerName.of("Coat {turn}") else never)
          under: Int? = if at == 0 { none } else { stack[at - 1].0 }
          stack.insert(at, (add_layer(admin, id, name, under: under), name))
        }
        :remove(_) if stack.is_empty() => continue
        :remove(drawn) => {
          (layer, name) = stack.remove(Int(drawn) % stack.size)
          admin.send(Server.layers.remove(id, 1, layer, Seen.of(name)))
        }
      }
    }

    expect layer_names(admin, id) == stack.map(((_, name)) => Text(name))
  })
}

// ## Findings

test "the same result for another layer, or for the whole spot, isn't a repeat" {
  play(() => {
    Lab { bo, id, .. } = layered_lab()
    copper = reports_of(found: [:copper])
    for layer in [some(paint), some(ground), none] {
      bo.send(reporting(id, copper, instrument: :sem_eds, layer: layer))
    }

    expect bo.send(reporting(id, copper, instrument: :sem_eds, layer: paint)) fails e
      and e.message == "You've already reported that result for copper from this instrument."
    expect layer_column(bo, id) == ["Layer", "Paint", "Ground", ""]
    withdraw_from(bo, id, ground)
    expect bo.send(Server.studies.one(id)).spots[0].observations
      == observed_in(paint, copper) + observed_in(none, copper)

    expect bo.send(reporting(id, copper, at: mark_spot(bo, id), layer: paint)) fails e
      and e.message == "There's no such layer."
  })
}

test "a layer is changed under the rules for spots, going by its own findings" with test_tabs {
  set_time_limit(2m)
  play(() => {
    Lab { sam, ann, bo, id } = layered_lab()
    added = add_layer(bo, id, "Underpaint", under: paint)
    _ = bo.send(Server.layers.rename(id, 1, added, Edit.of("Underpaint", "Undercoat")))
    expect bo.send(Server.layers.histories(id, 1)).is_empty()
    bo.send(reporting(id, reports_of(found: [:lead]), layer: added, seen: Revisions { layer: 1 }))
    _ = bo.send(Server.layers.rename(id, 1, added, Edit.of("Undercoat", "Priming")))
    _ = bo.send(Server.layers.rename(id, 1, added, Edit.of("Priming", "Priming")))

    ann.send(reporting(id, reports_of(absent: [:tin]), layer: added, seen: Revisions { layer: 2 }))
    withdraw_from(ann, id, added)
    move_clock(2h)
    renaming = Server.layers.rename(id, 1, added, Edit.of("Priming", "Imprimatura"))
    expect bo.send(renaming) fails e and e.kind is :forbidden
    expect not bo.send(Server.studies.one(id)).spots[0].layers[1].may_change
    _ = sam.send(renaming)
    tab = ann.open_tab("/paintings/{id}/spots/1")
    expect tab.texts(css(".corrections strong"))
      == ["The layer “Imprimatura” has been renamed since it first had findings"]
    expect tab.texts(css(".corrections li span"))
      == ["Bo changed it from “Undercoat”.", "Sam changed it from “Priming”."]
    expect tab.texts(css(".corrections small")) == ["Mar 1, 2027, 9:00 AM", "Mar 1, 2027, 11:00 AM"]

    expect sam.send(Server.layers.remove(id, 1, added, Seen.of("Imprimatura"))) fails e
      and e.message == "“Imprimatura” has findings, so it stays in the record."
    expect sam.send(Server.spots.remove(id, 1, Seen.of(middle("Sky")))) fails e
      and e.message == "Spot 1 has findings, so it stays in the record."
    expect ann.send(Server.spots.correct(id, 1, Edit.of(middle("Sky"), middle("Sea")))) fails e
      and e.kind is :forbidden
    ann.send(Server.layers.remove(id, 1, ground, Seen.of("Ground")))
    expect layer_names(ann, id) == ["Paint", "Imprimatura"]
  })
}

test "if a report races the removal of its layer, just one of them succeeds" (lags: Lags) {
  set_time_limit(3m)
  play(() => {
    (admin, bo) = (signed_in("admin"), analyst("Bo"))
    id = painting_with_spot(admin)
    layer = add_layer(admin, id, "Paint")
    replies = at_once(2, lags, i => {
      if i == 0 {
        admin.post_call(Server.layers.remove(id, 1, layer, Seen.of("Paint")))
      } else {
        bo.post_call(reporting(id, reports_of(found: [:tin]), layer: layer))
      }
    })

    expect replies.count(reply => reply.status() == 200) == 1
    spot = copy bo.send(Server.studies.one(id)).spots[0]
    kept = if replies[0].status() == 200 { 0 } else { 1 }
    expect spot.layers.size == kept and spot.observations.size == kept
  })
}

test "nobody outside the lab can read a layer, or add one" {
  play(() => {
    id = layered_lab().id
    for outsider in [anonymous(), newcomer("nell")] {
      expect layer_names(outsider, id) fails e and e.kind is :signed_out | :forbidden
      expect outsider.send(Server.layers.histories(id, 1)) fails e
        and e.kind is :signed_out | :forbidden
      expect add_layer(outsider, id, "Paint") fails e and e.kind is :signed_out | :forbidden
    }
  })
}

// ## Through the page

fn add_by_form(tab: BrowserTab, name: Str, position: Str? = none) {
  tab.click("Add a layer")
  tab.type("Name", name)
  if position is some(under) { tab.type("Position", under) }
  tab.click("Add the layer")
}

test "layers are added, renamed and removed on the spot's page" with test_tabs {
  set_time_limit(2m)
  play(() => {
    (ann, bo) = (analyst("Ann"), analyst("Bo"))
    id = painting_with_spot(senior("Sam"))
    tab = ann.open_tab("/paintings/{id}/spots/1")
    for name in ["Paint", "Ground"] { add_by_form(tab, name) }
    add_by_form(tab, "Underpaint", position: "{paint}")
    add_by_form(tab, "Glaze", position: "")
    expect tab.texts(css("[role=tab] .name"))
      == ["Whole spot", "Glaze", "Paint", "Underpaint", "Ground"]
    add_by_form(tab, " paint ")
    expect tab.is_visible("This spot already has a layer named “Paint”.")
    tab.click("Cancel")

    choose(tab, "Underpaint")
    for target in ["Manage the layer", "Rename the layer"] { tab.click(target) }
    tab.type("Name", "GROUND")
    tab.click("Save")
    expect tab.has_text(css("dialog"), "This spot already has a layer named “Ground”.")
    tab.type("Name", "Undercoat")
    tab.click("Save")
    choose(tab, "Glaze")
    for target in ["Manage the layer", "Remove the layer", "Remove"] { tab.click(target) }
    expect layer_names(bo, id) == ["Paint", "Undercoat", "Ground"]
    expect tab.count(css(".corrections")) == 0

    ann.send(reporting(id, reports_of(found: [:lead]), layer: paint))
    bo.send(reporting(id, reports_of(found: [:lead]), layer: ground))
    tab.reload()
    choose(tab, "Ground")
    expect not tab.is_visible("Manage the layer")
    choose(tab, "Paint")
    tab.click("Manage the layer")
    expect tab.is_visible("Rename the layer") and not tab.is_visible("Remove the layer")
  })
}

test "the chosen layer outlasts a reload, and gives way to the whole spot if it's removed"
    with test_tabs {
  play(() => {
    Lab { ann, bo, id, .. } = layered_lab()
    tab = bo.open_tab("/paintings/{id}/spots/1")
    choose(tab, "Ground")
    tab.reload()
    expect tab.texts(css(".viewing")) == ["Ground"]
    ann.send(Server.layers.remove(id, 1, ground, Seen.of("Ground")))
    expect becomes_true(15s, () => tab.texts(css(".viewing")) == ["Whole spot"])
  })
}
