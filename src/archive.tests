// What's concluded on an archived painting doesn't follow the library.
import calls { Edit, Seen }
import test_tabs { css }
import server/scenarios { TestClient, kill, start }
import ../share/pigment { Composition, Pigment, PigmentName }
import ../share/reasoning { reports_of }
import ../share/samples { Metal }
import ./common_pigments
import ./example
import ./main { play }
import ./paintings
import ./pigments { Details }
import ./studies
import ./helpers/accounts { analyst, senior, signed_in }
import ./helpers/lab { label_of, painting_with_spot, set_photo, small_study, tiny_png }
import ./helpers/library { add_pigment, details_in, details_of, remove_pigment }
import ./helpers/measurements { reporting }
import ./helpers/overlap { Lags, at_once }

with scenarios

test "a new pigment doesn't clear an archived painting's flag" {
  play(() => {
    sam = senior("sam")
    id = painting_with_spot(sam)
    sam.send(reporting(id, reports_of(found: [:titanium])))
    sam.send(Server.paintings.set_archived(id, true))
    _ = add_pigment(sam, "Titanium yellow", [:titanium, :nickel, :antimony])
    expect sam.send(Server.studies.list(true))[0].unexplained == 1
  })
}

test "an archived painting keeps its pigments, until someone confirms its return to study"
    with test_tabs {
  play(() => {
    sam = senior("sam")
    id = painting_with_spot(sam)
    lead_white = add_pigment(sam, "Lead white", [:lead])
    titanium_white = add_pigment(sam, "Titanium white", [:titanium])
    sam.send(Server.paintings.set_candidate(titanium_white, id, false))
    sam.send(reporting(id, reports_of(found: [:lead, :titanium])))
    sam.send(Server.paintings.set_archived(id, true))

    _ = add_pigment(sam, "Titanium yellow", [:titanium, :nickel, :antimony])
    renaming = Edit.of(details_of("Lead white", [:lead]), details_of("Flake white", [:lead]))
    _ = sam.send(Server.pigments.update(lead_white, renaming))
    sam.send(Server.paintings.set_archived(id, true))
    kill()
    start([])
    expect sam.send(Server.paintings.set_candidate(titanium_white, id, true)) fails e
      and e.message == "This painting is archived, so its candidates are frozen."

    tab = sam.open_tab("/?archived=true")
    expect tab.texts(css(".tally .badge")) == ["1 unexplained"]
    tab.click("Lemons")
    expect tab.has_text(css(".frozen"), "are frozen.") and not tab.is_visible("Choose candidates")
    expect tab.texts(css("td .pigment-label")) == ["Lead white"]
    for target in ["Manage the painting", "Take out of the archive", "Cancel", "Spot 1"] {
      tab.click(target)
    }

    expect tab.is_visible("1 of 1 pigment still possible")
    expect tab.texts(css(".marked .pigment-label")) == ["Lead white"]
    expect tab.texts(css(".mark")) == ["Alone explains lead"]
    expect tab.texts(css(".alert strong")) == ["Titanium was found, but no candidate explains it"]
    expect tab.count(css(".alert button")) == 0

    for target in ["Lemons", "Manage the painting", "Take out of the archive", "Return to study"] {
      tab.click(target)
    }

    expect tab.count(css(".frozen")) == 0
    tab.click("Spot 1")
    expect tab.texts(css(".marked .pigment-label")) == ["Flake white", "Titanium yellow"]
    expect tab.texts(css(".mark")) == ["Alone explains lead", "Alone explains titanium"]
    expect tab.is_visible("Set aside for this painting, and so not considered: Titanium white.")
    expect tab.count(css(".alert")) == 0
  })
}

// Lead has been found at spot 1 of each painting, and the library has Lead white and Vermilion.
pub fn check_only_archive_keeps_vermilion(
  sam: TestClient,
  bo: TestClient,
  archived_id: Str,
  studied_id: Str,
) {
  remove_pigment(sam, "Vermilion")
  for id in [archived_id, studied_id] { bo.send(reporting(id, reports_of(found: [:mercury]))) }

  tab = bo.open_tab("/paintings/{archived_id}/spots/1")
  expect tab.texts(css(".marked .pigment-label")) == ["Lead white", "Vermilion"]
  expect tab.texts(css(".mark")) == ["Alone explains lead", "Alone explains mercury"]
  expect tab.count(css(".alert")) == 0
  tab.visit("/paintings/{studied_id}/spots/1")
  expect tab.texts(css(".alert strong")) == ["Mercury was found, but no candidate explains it"]
}

test "an archived painting takes findings, which a pigment that has since gone can explain"
    with test_tabs {
  play(() => {
    sam = senior("sam")
    _ = add_pigment(sam, "Lead white", [:lead])
    _ = add_pigment(sam, "Vermilion", [:mercury, :sulfur])
    ids = [painting_with_spot(sam), painting_with_spot(sam)]
    for id in ids { sam.send(reporting(id, reports_of(found: [:lead]))) }
    sam.send(Server.paintings.set_archived(ids[0], true))
    check_only_archive_keeps_vermilion(sam, analyst("bo"), ids[0], ids[1])
  })
}

test "archiving that races a change to the library freezes it either before or after" (lags: Lags) {
  set_time_limit(2m)
  play(() => {
    (sam, sue) = (senior("sam"), senior("sue"))
    id = painting_with_spot(sam)
    chalk = add_pigment(sam, "Chalk", [:calcium])
    replies = at_once(3, lags, i => match i {
      0 => sam.post_call(Server.paintings.set_archived(id, true))
      1 => sue.post_call(Server.paintings.set_candidate(chalk, id, false))
      else => sue.post_call(Server.pigments.add_common(common_pigments.names))
    })

    study = sam.send(Server.studies.one(id))
    expect replies[0].status() == 200 and replies[2].status() == 200
    expect study.candidates.size + study.set_aside.size is 1 | 29
    expect replies[1].status() == if study.set_aside.is_empty() { 400 } else { 200 }
  })
}

// ## Against a model

// A `u8` picks a pigment, by its place in the library.
type Step =
  | add(Metal)
  | edit_pigment(u8, Metal)
  | remove(u8)
  | choose(u8, is_candidate: Bool)
  | load_example
  | relabel
  | photograph
  | archive
  | return_to_study
  | restart

type Steps = List<Step> where it.size <= 10

test "a painting goes by the library as it was when it was archived, or else by today's" (
  steps: Steps,
) {
  set_time_limit(5m)
  play(() => {
    admin = signed_in("admin")
    id = small_study(admin)
    var frozen: List<Pigment>? = none, set_aside = Set<Text>()
    for turn, step in [Step.choose(0, is_candidate: false), :archive] + steps {
      library = admin.send(Server.pigments.list())
      name = PigmentName.of("Pigment {turn}") else never
      match step {
        :add(metal) => _ = add_pigment(admin, name, Composition.of([metal.element]) else never)
        :edit_pigment(place, metal) => {
          old_one = picked(library, place) else continue
          was = details_in(old_one)
          elements = Composition.of([metal.element]) else never
          now = Details { name, formula: "New", color: "#123456", elements }
          _ = admin.send(Server.pigments.update(old_one.id, Edit.of(was, now)))
        }
        :remove(place) =>
          admin.send(Server.pigments.remove(Seen.of(picked(library, place) else continue)))
        :choose(place, is_candidate) => {
          pigment_id = copy (picked(library, place) else continue).id
          reply = admin.post_call(Server.paintings.set_candidate(pigment_id, id, is_candidate))
          expect reply.status() == if frozen is none { 200 } else { 400 }
          if frozen is none {
            if is_candidate {
              _ = set_aside.swap_remove(pigment_id)
            } else {
              set_aside.add(pigment_id)
            }
          }
        }
        :load_example => _ = admin.send(Server.example.load())
        :relabel => {
          label = admin.send(Server.studies.one(id)).painting.label
          _ = admin.send(Server.paintings.relabel(id, Edit.of(label, label_of("Title {turn}"))))
        }
        :photograph => set_photo(admin, id, tiny_png())
        :archive | :return_to_study => {
          admin.send(Server.paintings.set_archived(id, step is :archive))
          frozen = if step is :archive { some(copy (frozen else library)) } else { none }
        }
        :restart => {
          kill()
          start([])
        }
      }

      expected = frozen else admin.send(Server.pigments.list())
      study = admin.send(Server.studies.one(id))
      expect study.candidates == expected.filter(it => not set_aside.has(it.id))
      expect study.set_aside == expected.filter(it => set_aside.has(it.id))
    }
  })
}

fn picked(library: [Pigment], place: u8) -> Pigment? {
  if library.is_empty() { none } else { library[Int(place) % library.size] }
}
