// A worked example, for a lab that wants to look around before it enters work of its own. The
// painting and its findings are invented.
import calls
import server/backend { After, Staff, Tx, User }
import server/backend_uploads { SavedFile }
import ../share/elements { Element }
import ../share/instruments { Instrument }
import ../share/reasoning { Report }
import ./common_pigments
import ./findings { Measurement, Reports, Revisions }
import ./layers { NewLayer }
import ./pigments
import ./spots
import ./state { Description, LayerKey, Note, Painting, Photo, State, Thousandths }

const picture: [u8] = embed "example.jpg"

// These came into use after 1660.
const later_pigments: List<Text> = [
  "Cadmium red", "Cadmium yellow", "Cerulean blue", "Chrome yellow", "Cobalt blue", "Emerald green",
  "Prussian blue", "Titanium white", "Viridian", "Zinc white",
]

// Returns the painting's id. Nobody reports in another's name, so the findings are the caller's.
export mutation load(_: Staff) -> After<Example, Text> {
  After(Example {
    photo: calls.Upload {
      client_file_name: "example.jpg",
      client_content_type: "image/jpeg",
      bytes: picture,
    },
  })
}

data Example { photo: calls.Upload<100_000> }

Example is backend_uploads.Change {
  fn save(self, staff: Staff, edit db: State, edit tx: Tx, file: SavedFile) -> Text {
    _ = pigments.add_common(staff, edit db, edit tx, common_pigments.names)
    id = tx.new_id()
    painting = Painting {
      title: "Still Life with Lemons and a Jug",
      artist: "An invented example",
      made: "About 1660",
      inventory_number: "",
      photo: Photo { id: tx.new_id(), file },
      set_aside: later_pigments.filter_map(name => pigments.id_of(db, name)),
    }

    db.paintings.insert(id, painting)
    add_samples(User.of_staff(staff), edit db, edit tx, id)
    id
  }
}

// The claims are all that the proof of `State.rules` needs to know of these loops.
fn add_samples(user: User, edit db: State, edit tx: Tx, id: Text) {
  claim db.has_no_new_repeats(old db)
  claim findings.only_adds_own(db, old db, old tx.user_id)
  claim only_adds_spots(db, old db, id, old tx.user_id)
  claim only_adds_layers(db, old db, old tx.user_id)

  for sample in samples() {
    invariant db.has_no_new_repeats(old db)
    invariant findings.only_adds_own(db, old db, tx.user_id)
    invariant only_adds_spots(db, old db, id, tx.user_id)

    number = spots.mark(user, edit db, edit tx, id, sample.spot)
    for measurement in sample.measurements {
      invariant db.has_no_new_repeats(old db)
      invariant findings.only_adds_own(db, old db, tx.user_id)

      findings.report(user, edit db, edit tx, id, number, measurement, Revisions {})
    }
  }

  add_cross_section(user, edit db, edit tx, id)
}

const cloth_number = 2

// XRF sees the ground's calcium through the blue, which has none.
fn add_cross_section(user: User, edit db: State, edit tx: Tx, id: Text) {
  claim db.has_no_new_repeats(old db)
  claim findings.only_adds_own(db, old db, old tx.user_id)
  claim only_adds_layers(db, old db, old tx.user_id)

  paint = layers.add(user, edit db, edit tx, id, cloth_number, NewLayer {
    name: "Blue paint",
    under: none,
  })

  ground =
    layers.add(user, edit db, edit tx, id, cloth_number, NewLayer { name: "Ground", under: paint })
  in_paint = measured(
    :sem_eds,
    found: [:sodium, :aluminum, :silicon, :sulfur, :lead],
    absent: [:calcium, :phosphorus],
    note: "From a cross-section at an old loss.",
    layer: paint,
  )
  in_ground =
    measured(:sem_eds, found: [:calcium], absent: [:sulfur, :phosphorus, :lead], layer: ground)
  findings.report(user, edit db, edit tx, id, cloth_number, in_paint, Revisions {})
  findings.report(user, edit db, edit tx, id, cloth_number, in_ground, Revisions {})
}

spec fn only_adds_layers(db: State, earlier: State, marker_id: Text) -> Bool {
  every key: LayerKey {
    identical(db.layers.row(key), earlier.layers.row(key))
      or (earlier.layers.row(key) is none
        and db.spots.row((key.0, key.1)) is not none
        and db.layers.row(key)?.marker_id == marker_id
        and db.layers.row(key)?.is_removed == false)
  }
}

spec fn only_adds_spots(db: State, earlier: State, painting_id: Text, marker_id: Text) -> Bool {
  every key: (Text, Int) {
    identical(db.spots.row(key), earlier.spots.row(key))
      or (earlier.spots.row(key) is none
        and key.0 == painting_id
        and db.spots.row(key)?.marker_id == marker_id
        and db.spots.row(key)?.is_removed == false)
  }
}

data Sample { spot: spots.Details, measurements: List<Measurement> }

fn samples() -> List<Sample> { [lemon(), cloth(), cherry(), leaf(), retouching(), wall()] }

fn lemon() -> Sample {
  sample("Highlight on the left lemon", 300, 615, [
    measured(
      :xrf,
      found: [:lead, :tin, :calcium, :iron],
      absent: [:cobalt, :antimony, :copper, :mercury, :cadmium, :chromium, :zinc, :titanium],
      not_testable: [:sodium, :aluminum],
    ),
  ])
}

fn cloth() -> Sample {
  sample("Fold of the blue cloth", 230, 870, [
    measured(
      :xrf,
      found: [:lead, :calcium],
      absent: [
        :copper, :cobalt, :iron, :tin, :antimony, :mercury, :cadmium, :chromium, :arsenic, :zinc,
        :titanium,
      ],
      not_testable: [:sodium],
    ),
  ])
}

fn cherry() -> Sample {
  sample("Red cherry", 850, 750, [
    measured(
      :xrf,
      found: [:mercury, :lead, :iron],
      absent: [:sulfur, :cadmium, :copper, :cobalt, :tin, :chromium, :zinc, :titanium],
      note: "Lead's M lines overlap sulfur's K line.",
    ),
    measured(:pixe, found: [:sulfur, :mercury], absent: [:sodium, :arsenic]),
  ])
}

fn leaf() -> Sample {
  sample("Green leaf", 435, 410, [
    measured(:macro_xrf, found: [:copper, :lead], absent: [:chromium, :arsenic, :cadmium]),
  ])
}

fn retouching() -> Sample {
  sample("Suspected retouching on the jug", 690, 320, [
    measured(
      :xrf,
      found: [:titanium, :barium, :lead],
      absent: [:zinc, :copper, :cobalt, :iron, :tin, :mercury, :cadmium, :chromium],
      note: "This area is dark under ultraviolet light.",
    ),
  ])
}

fn wall() -> Sample { sample("Brown wall", 160, 200, []) }

fn sample(
  description: Description,
  across: Thousandths,
  down: Thousandths,
  measurements: List<Measurement>,
) -> Sample {
  Sample { spot: spots.Details { description, across, down }, measurements }
}

fn measured(
  instrument: Instrument,
  found: [Element],
  absent: [Element],
  not_testable: [Element] = [],
  note: Note = "",
  layer: Int? = none,
) -> Measurement {
  reports = reasoning.reports_of(found: found, absent: absent, not_testable: not_testable)
  Measurement {
    instrument,
    reports: Reports.of(reports) else panic("no element comes twice"),
    note,
    layer,
  }
}
