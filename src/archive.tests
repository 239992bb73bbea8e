// What's concluded on an archived painting doesn't follow the library.
import calls { Edit, Seen }
import server/scenarios { TestClient, kill, start }
import ../share/pigment { Composition, Pigment, PigmentName }
import ../share/reasoning { Metal, reports_of }
import ./account { signed_in }
import ./example
import ./findings { painting_with_spot, reporting }
import ./main { play }
import ./paintings { label_of }
import ./people { senior }
import ./photos { tiny_png, upload_of }
import ./pigments { Details, add_pigment }
import ./studies { small_study }
import ./paintings

with scenarios

test "a new pigment doesn't clear an archived painting's flag" {
  play(() => {
    sam = senior("sam")
    id = painting_with_spot(sam)
    sam.send(reporting(id, reports_of(found: [:titanium])))
    sam.send(Server.paintings.set_archived(id, true))
    _ = add_pigment(sam, "Titanium yellow", [:titanium, :nickel, :antimony])
    expect sam.send(Server.studies.list(true))[0].unexplained == 1
  })
}

// ## Against a model

// A `u8` picks a pigment, by its place in the library.
type Step =
  | add(Metal)
  | edit_pigment(u8, Metal)
  | remove(u8)
  | choose(u8, is_candidate: Bool)
  | load_example
  | relabel
  | photograph
  | archive
  | return_to_study
  | restart

type Steps = List<Step> where it.size <= 10

test "a painting goes by the library as it was when it was archived, or else by today's" (
  steps: Steps,
) {
  set_time_limit(5m)
  play(() => {
    admin = signed_in("admin")
    id = small_study(admin)
    var frozen: List<Pigment>? = none, set_aside = Set<Text>()
    for turn, step in [Step.choose(0, is_candidate: false), :archive] + steps {
      library = admin.send(Server.pigments.list())
      name = PigmentName.of("Pigment {turn}") else never
      match step {
        :add(metal) => _ = add_pigment(admin, name, Composition.of([metal.element]) else never)
        :edit_pigment(place, metal) => {
          old_one = picked(library, place) else continue
          was = Details {
            name: old_one.name,
            formula: old_one.formula,
            color: old_one.color,
            elements: old_one.elements,
          }

          elements = Composition.of([metal.element]) else never
          now = Details { name, formula: "New", color: "#123456", elements }
          _ = admin.send(Server.pigments.update(old_one.id, Edit.of(was, now)))
        }
        :remove(place) =>
          admin.send(Server.pigments.remove(Seen.of(picked(library, place) else continue)))
        :choose(place, is_candidate) => {
          pigment_id = copy (picked(library, place) else continue).id
          reply = admin.post_call(Server.paintings.set_candidate(pigment_id, id, is_candidate))
          expect reply.status() == if frozen is none { 200 } else { 400 }
          if frozen is none {
            if is_candidate {
              _ = set_aside.swap_remove(pigment_id)
            } else {
              set_aside.add(pigment_id)
            }
          }
        }
        :load_example => _ = admin.send(Server.example.load())
        :relabel => {
          label = admin.send(Server.studies.one(id)).painting.label
          _ = admin.send(Server.paintings.relabel(id, Edit.of(label, label_of("Title {turn}"))))
        }
        :photograph => admin.send(Server.photos.set(id, upload_of(tiny_png())))
        :archive | :return_to_study => {
          admin.send(Server.paintings.set_archived(id, step is :archive))
          frozen = if step is :archive { some(copy (frozen else library)) } else { none }
        }
        :restart => {
          kill()
          start([])
        }
      }

      expected = frozen else admin.send(Server.pigments.list())
      study = admin.send(Server.studies.one(id))
      expect study.candidates == expected.filter(it => not set_aside.has(it.id))
      expect study.set_aside == expected.filter(it => set_aside.has(it.id))
    }
  })
}

fn picked(library: [Pigment], place: u8) -> Pigment? {
  if library.is_empty() { none } else { library[Int(place) % library.size] }
}
