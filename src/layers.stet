// The layers of a spot, as a cross-section shows them. studies.stet has the query that lists them.
import calls { Edit, Seen }
import server/backend { Tx, User }
import ./access
import ./account
import ./naming { looks_blank }
import ./state { Layer, LayerKey, LayerName, State, most_layers }

// It goes directly under the layer of that number, or else on the surface. That still means the
// same if a colleague has just added another.
pub data NewLayer { name: LayerName, under: Int? }

// Returns the layer's number.
export mutation add(
  user: User,
  edit db: State,
  edit tx: Tx,
  painting_id: Text,
  number: Int,
  layer: NewLayer,
) -> Int {
  viewer = access.viewer(user)
  _ = access.spot(db, viewer, painting_id, number)
  if access.layers(db, viewer, painting_id, number).size >= most_layers {
    fail calls.invalid("A spot can have at most {most_layers} layers.")
  }

  var depth = List<Int>()
  if layer.under is some(above) {
    depth = access.layer(db, viewer, (painting_id, number, above)).depth
  }

  key = (painting_id, number, db.layers.count_under((painting_id, number)) + 1)
  check_name(db, key, layer.name)
  depth.push(-key.2)
  db.layers.insert(key, Layer { name: layer.name, marker_id: tx.user_id, depth })
  key.2
}

export mutation rename(
  user: User,
  edit db: State,
  edit tx: Tx,
  painting_id: Text,
  number: Int,
  layer: Int,
  change: Edit<LayerName>,
) -> LayerName {
  key = (painting_id, number, layer)
  saved = access.layer_to_change(db, access.viewer(user), key)
  name = change.over(saved.name)
  if name == saved.name { return name }
  check_name(db, key, name)
  if db.has_findings_in(key) {
    turn = db.renamings.count_under(key) + 1
    db.renamings.insert((painting_id, number, layer, turn), state.Renaming {
      name: saved.name,
      renamer_id: tx.user_id,
      renamed_at: tx.now,
    })
  }

  db.layers.put(key, Layer { ..saved, name, revision: saved.revision + 1 })
  name
}

pub data Renaming { was: LayerName, renamer: Text, renamed_at: Moment }

// A layer's present name, and its renamings, oldest first.
pub data History { key layer: Int, name: LayerName, renamings: List<Renaming> }

// Gives the layers that have been renamed since they first had findings, from the surface down.
export query histories(user: User, db: State, painting_id: Text, number: Int) -> List<History> {
  viewer = access.viewer(user)
  _ = access.spot(db, viewer, painting_id, number)
  all = access.layers(db, viewer, painting_id, number).map(((layer, saved)) => History {
    layer,
    name: saved.name,
    renamings: access.renamings(db, viewer, (painting_id, number, layer)).map(it => Renaming {
      was: it.name,
      renamer: account.name_of(db, it.renamer_id),
      renamed_at: it.renamed_at,
    }),
  })

  all.filter(history => not history.renamings.is_empty())
}

export mutation remove(
  user: User,
  edit db: State,
  painting_id: Text,
  number: Int,
  layer: Int,
  seen: Seen<LayerName>,
) {
  key = (painting_id, number, layer)
  saved = access.layer_to_change(db, access.viewer(user), key)
  seen.check_unchanged(saved.name)
  if db.has_findings_in(key) {
    fail calls.invalid("“{saved.name}” has findings, so it stays in the record.")
  }

  db.layers.put(key, Layer { ..saved, is_removed: true })
}

fn check_name(db: State, key: LayerKey, name: Str) {
  if looks_blank(name) { fail calls.invalid("Enter a name.", field: "name") }
  for (other_number, other) in db.layers_named(key.0, key.1, name) {
    if other_number != key.2 {
      fail calls.invalid("This spot already has a layer named “{other.name}”.", field: "name")
    }
  }
}
