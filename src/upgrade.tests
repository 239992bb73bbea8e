// These start on what an earlier release's own server saved, or its page kept.
import calls { Edit }
import test_tabs { css }
import server/scenarios { TestClient, anonymous, checkpoint, kill, start }
import ../share/pigment { PigmentName }
import ../share/reasoning { reports_of }
import ../share/strata { observed_in }
import ./account
import ./archive { check_only_archive_keeps_vermilion }
import ./layers
import ./main { play, play_on }
import ./people
import ./reset
import ./studies
import ./helpers/accounts { account_names, id_of, mailed_code, signed_in }
import ./helpers/lab { Lab, add_layer, ground, layer_names, layered_lab, paint }
import ./helpers/library { add_pigment, remove_pigment, rename_pigment }
import ./helpers/measurements { layer_column, reporting, standing, withdraw_from }
import ./helpers/screen { Shown, move_to, shown }

with scenarios

const first_release = embed "first_release/"
const second_release = embed "second_release/"
const third_release = embed "third_release/"
const fourth_release = embed "fourth_release/"

fn play_upgraded(release: [(Str, [u8])], scene: fn()) {
  paths = release.map(file => "data/{file.0}")
  play_on(List.filled_by(release.size, i => (paths[i][..], release[i].1)), scene)
}

// A scene hashes passwords more cheaply than a real server does, so they have to choose a new one.
fn returning(name: Str) -> TestClient {
  since = checkpoint()
  anonymous().send(Server.reset.send_link("{name}@example.com"))
  anonymous().send(Server.reset.set_password(mailed_code(name, since), "a-password"))
  signed_in(name)
}

// ## From when anyone could join

// The first release's data:
// - Its people are the admin, Sam (a senior scientist), Ann and Bo (analysts), and Nell, who made
//   her own account and hasn't been let in. Bo has renamed himself "Ann".
// - Its library has Lead white (Pb), Titanium white (Ti) and Vermilion (Hg, S).
// - Its paintings are "Finished", which is archived, and "Unfinished". On each, Titanium white is
//   set aside, and Ann has found lead at spot 1.

test "a newcomer who made their own account can still be let in, or disabled" with test_tabs {
  play_upgraded(first_release, () => {
    (sam, nell) = (returning("sam"), returning("nell"))
    expect nell.send(Server.studies.list(false)) fails e and e.code == "newcomer"
    tab = sam.open_tab("/people")
    if each(true, false) {
      tab.click("Let in nell@example.com")
      expect nell.send(Server.studies.list(false)).size == 1
    } else {
      for target in ["Manage nell@example.com", "Disable"] { tab.click(target) }
      expect nell.send(Server.account.me()) fails e and e.kind is :signed_out
    }
  })
}

fn only_painting(member: TestClient, is_archived: Bool) -> Text {
  copy member.send(Server.studies.list(is_archived))[0].painting.id
}

test "a painting that was already archived is frozen as it stood at the upgrade" with test_tabs {
  play_upgraded(first_release, () => {
    sam = returning("sam")
    (finished, unfinished) = (only_painting(sam, true), only_painting(sam, false))
    check_only_archive_keeps_vermilion(sam, returning("bo"), finished, unfinished)

    // A later start doesn't freeze it afresh.
    remove_pigment(sam, "Titanium white")
    kill()
    start([])
    study = sam.send(Server.studies.one(finished))
    expect study.candidates.map(it => Text(it.name)) == ["Lead white", "Vermilion"]
    expect study.set_aside.map(it => Text(it.name)) == ["Titanium white"]
  })
}

test "people who already share a name still load, and can be renamed apart" {
  play_upgraded(first_release, () => {
    sam = returning("sam")
    expect account_names(sam) == ["Admin", "Ann", "Ann", "Nell", "Sam"]
    bo_id = id_of(sam, "bo")
    _ = sam.send(Server.people.rename(bo_id, Edit.of("Ann", "Ann")))
    expect sam.send(Server.people.rename(bo_id, Edit.of("Ann", "ANN"))) fails e
      and e.kind is :invalid
    _ = sam.send(Server.people.rename(bo_id, Edit.of("Ann", "Bo")))
    expect account_names(sam) == ["Admin", "Ann", "Bo", "Nell", "Sam"]
  })
}

// ## From before there were layers

// The second release's data has Sam, Ann and Bo, the library of `layered_lab`, and one archived
// painting. At its spot 1, Ann found calcium and Bo reported it absent.

test "earlier findings are of the whole spot, and an archived painting takes layers"
    with test_tabs {
  set_time_limit(2m)
  play_upgraded(second_release, () => {
    (sam, bo) = (returning("sam"), returning("bo"))
    id = only_painting(sam, true)
    tab = bo.open_tab("/paintings/{id}/spots/1")
    expect layer_names(bo, id).is_empty() and layer_column(bo, id) == ["Layer", "", ""]
    expect tab.has_text(css(".alert"), "Found by Ann (XRF), but absent for Bo (SEM-EDS).")

    remove_pigment(sam, "Chalk")
    expect add_layer(bo, id, "Paint") == paint
    expect add_layer(bo, id, "Ground", under: paint) == ground
    tab.reload()
    expect shown(tab, "Whole spot").warnings == ["Calcium is undecided"]

    withdraw_from(bo, id, none)
    bo.send(reporting(id, reports_of(absent: [:calcium]), layer: paint))
    bo.send(reporting(id, reports_of(found: [:calcium], absent: [:sulfur]), layer: ground))
    for is_restarted in [false, true] {
      if is_restarted {
        kill()
        start([])
      }

      tab.reload()
      expect bo.send(Server.studies.list(true))[0].undecided == 0
      expect shown(tab, "Ground") == Shown { ruled_out: ["Gypsum", "Vermilion"], marked: ["Chalk"] }
      expect tab.texts(css(".mark")) == ["Alone explains calcium"]
    }
  })
}

// ## From before there were moves

// The third release's data has what `layered_lab` does, with the painting archived. For the whole
// of spot 1, Bo found calcium and reported sulfur absent.

test "an earlier measurement of an archived painting is moved, on a phone" with test_tabs {
  set_time_limit(2m)
  play_upgraded(third_release, () => {
    (sam, ann, bo) = (returning("sam"), returning("ann"), returning("bo"))
    id = only_painting(sam, true)
    remove_pigment(sam, "Chalk")
    tab = bo.open_tab("/paintings/{id}/spots/1")
    tab.resize(390, 800)
    titles: List<Text> = ["Whole spot", "Paint", "Ground"]
    sulfurous: List<Text> = ["Gypsum", "Vermilion"]
    expect titles.all(it => shown(tab, it).ruled_out == sulfurous)
    expect tab.count(css(".origin")) == 0

    move_to(tab, "Ground")
    expect titles.map(it => shown(tab, it))
      == [Shown {}, Shown {}, Shown { ruled_out: sulfurous, marked: ["Chalk"] }]
    expect tab.texts(css(".mark")) == ["Alone explains calcium"]
    expect tab.texts(css(".origin")) == ["Moved from the whole spot"]
    expect not tab.overflows_horizontally(css("main"))
    expect ann.send(Server.layers.rename(id, 1, ground, Edit.of("Ground", "Size"))) fails e
      and e.message.starts_with("A colleague has reported in it")
  })
}

// ## From before apostrophes counted as the same

// The fourth release's data has what `layered_lab` does, a pigment whose name is a soft hyphen, and
// the three pairs below. The twin layers are 3 and 4.

test "saved twins and a blank name still load and work, and can be renamed but not back"
    with test_tabs {
  set_time_limit(2m)
  play_upgraded(fourth_release, () => {
    (sam, bo) = (returning("sam"), returning("bo"))
    id = only_painting(sam, false)
    tab = sam.open_tab("/pigments")
    expect tab.count(css("td .pigment-label")) == 8
    expect tab.is_visible("Scheele's green") and tab.is_visible("Scheele’s green")
    tab.visit("/people")
    expect tab.has_text(css(".people"), "Jo O'Neil") and tab.has_text(css(".people"), "Jo O’Neil")
    for layer in [3, 4] {
      bo.send(reporting(id, reports_of(found: [:lead]), layer: layer))
    }

    tab.visit("/paintings/{id}/spots/1")
    expect ["Artist's varnish", "Artist’s varnish"].all(
      it => shown(tab, it).marked == ["Lead white"]
    )
    _ = add_pigment(sam, "Smalt", [:cobalt])
    _ = add_layer(bo, id, "Glaze")

    pairs: List<(PigmentName, PigmentName)> = [
      ("Scheele’s green", "Emerald green"),
      ("\u{ad}", "Zinc white"),
    ]
    for (was, now) in pairs {
      rename_pigment(sam, was, was)
      rename_pigment(sam, was, now)
      expect rename_pigment(sam, now, was) fails e and e.kind is :invalid
    }

    jo_id = id_of(sam, "jo2")
    _ = sam.send(Server.people.rename(jo_id, Edit.of("Jo O’Neil", "Joan")))
    expect sam.send(Server.people.rename(jo_id, Edit.of("Joan", "Jo O’Neil"))) fails e
      and e.kind is :invalid
    _ = sam.send(Server.layers.rename(id, 1, 4, Edit.of("Artist’s varnish", "Size")))
    expect sam.send(Server.layers.rename(id, 1, 4, Edit.of("Size", "Artist’s varnish"))) fails e
      and e.kind is :invalid
  })
}

// ## Unsent work

// The fifth release's own page stored these in Chromium, at spot 1 of what `layered_lab` has. A
// draft goes by the names and types of its fields, so this fails if a dialog's have changed.
const unsent_measurement: Str = embed "fifth_release_drafts/measurement.json"
const unsent_layer: Str = embed "fifth_release_drafts/new_layer.json"

test "a measurement and a layer that an earlier page left unsent come back as they were"
    with test_tabs {
  set_time_limit(2m)
  play(() => {
    Lab { bo, id, .. } = layered_lab()
    tab = bo.open_tab("/paintings/{id}/spots/1")
    for draft in [unsent_measurement, unsent_layer] {
      draft_id = draft.split('"').list()[3]  // That's its first field.
      tab.store(:unsent, "stet-draft/{draft_id}", draft.trim().replace("PAINTING_ID", id))
    }

    tab.reload()
    expect ["Layer", "Instrument", "Note"].map(label => tab.value(label))
      == ["{ground}", "pixe", "Section 4"]
    expect tab.texts(css(".brushes [aria-pressed=true]")) == ["Absent"]
    expect not tab.is_visible("Continue here")
    tab.click("Report")
    expect standing(bo, id) == observed_in(ground, reports_of(found: [:calcium], absent: [:sulfur]))
    expect shown(tab, "Ground").marked == ["Chalk"]

    tab.click("Add a layer")
    expect tab.value("Name") == "Glaze" and tab.value("Position") == "{paint}"
  })
}
