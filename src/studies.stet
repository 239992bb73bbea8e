// A study is a painting, with all that the lab has learned of it.
import server/backend { User }
import ../share/pigment { Pigment }
import ../share/strata { Observation, count_undecided, count_unexplained }
import ./access
import ./findings
import ./paintings { Label }
import ./roles { Role }
import ./spots
import ./state { LayerName, State }

pub data Painting { key id: Text, label: Label, photo_id: Text?, is_archived: Bool }

fn Painting.new(id: Str, saved: state.Painting) -> Painting {
  Painting { id, label: Label(saved), photo_id: saved.photo?.id, is_archived: saved.is_archived }
}

pub data Layer { key number: Int, name: LayerName, revision: Int, may_change: Bool }

// `layers` goes from the surface down. `observations` has only the findings that stand.
pub data Spot {
  key number: Int,
  details: spots.Details,
  revision: Int,
  layers: List<Layer>,
  observations: List<Observation>,
  may_change: Bool,
}

pub data Study {
  painting: Painting,
  candidates: List<Pigment>,
  set_aside: List<Pigment>,
  spots: List<Spot>,
}

// A study's card in the gallery.
// An element is counted once for each spot at which it's undecided or unexplained, in any layer.
pub data Summary { painting: Painting, spots: Int, findings: Int, undecided: Int, unexplained: Int }

fn Summary.new(whole: Study) -> Summary {
  claim result.painting == whole.painting and result.spots == whole.spots.size
  claim result.findings == whole.spots.flat_map(spot => spot.observations).size
  claim result.undecided == whole.spots.sum(spot => count_undecided(spot.observations))
  claim result.unexplained
    == whole.spots.sum(spot => count_unexplained(spot.observations, whole.candidates))

  Summary {
    painting: whole.painting,
    spots: whole.spots.size,
    findings: whole.spots.sum(spot => spot.observations.size),
    undecided: whole.spots.sum(spot => strata.undecided_somewhere(spot.observations).size),
    unexplained: whole.spots.sum(
      spot => strata.unexplained_somewhere(spot.observations, whole.candidates).size
    ),
  }
}

// ## What the reasoning is given

spec fn is_study_of(db: State, painting_id: Text, whole: Study) -> Bool {
  whole.painting.id == painting_id
    and has_its_candidates(db, painting_id, whole)
    and has_its_spots(db, painting_id, whole.spots)
    and every spot in whole.spots {
      has_its_layers(db, painting_id, spot) and has_its_findings(db, painting_id, spot)
    }
}

// The candidates are the library, less what's set aside for this painting. For an archived one
// that's its frozen library, whatever today's has.
spec fn has_its_candidates(db: State, painting_id: Text, whole: Study) -> Bool {
  painting = db.paintings.row(painting_id) else return false
  listed = whole.candidates + whole.set_aside
  has_all = every id: Text {
    if db.pigments.row(id) is not none {
      any pigment in listed { pigment.id == id }
    }
  }

  is_right = if painting.is_archived {
    db.frozen_libraries.row(painting_id) is some(frozen)
      and frozen.all(((id, _)) => listed.any(pigment => pigment.id == id))
      and listed.all(pigment => access.is_in_frozen(frozen, pigment))
  } else {
    has_all and listed.all(pigment => access.is_in_library(db, pigment))
  }

  is_right
    and whole.candidates.all(pigment => not painting.set_aside.has(pigment.id))
    and whole.set_aside.all(pigment => painting.set_aside.has(pigment.id))
}

spec fn has_its_spots(db: State, painting_id: Text, listed: [Spot]) -> Bool {
  listed.all_distinct(spot => spot.number) and every number: Int {
    (any spot in listed { spot.number == number })
      == (db.spots.row((painting_id, number))?.is_removed == false)
  }
}

spec fn has_its_layers(db: State, painting_id: Text, spot: Spot) -> Bool {
  every number: Int {
    (any layer in spot.layers { layer.number == number })
      == (db.layers.row((painting_id, spot.number, number))?.is_removed == false)
  }
}

// A spot has all of its own findings that stand, each in its own layer, and no others.
spec fn has_its_findings(db: State, painting_id: Text, spot: Spot) -> Bool {
  every report: Observation {
    spot.observations.has(report)
      == any id: Text { stands(db, (painting_id, spot.number, id), report) }
  }
}

spec fn stands(db: State, key: state.FindingKey, report: Observation) -> Bool {
  entry = access.saved_entry(db, key) else return false
  db.withdrawals.row(key) is none
    and entry.finding.layer == report.layer
    and entry.finding.element == report.element
    and entry.finding.outcome == report.outcome
}

// ## Queries

export query one(user: User, db: State, painting_id: Text) -> Study {
  claim succeeds == (user.role >= Role.analyst.rank() and db.paintings.row(painting_id) is not none)
  claim if succeeds { is_study_of(db, painting_id, result) }

  study(db, access.viewer(user), painting_id)
}

pub fn study(db: State, viewer: access.Viewer, painting_id: Str) -> Study {
  claim succeeds == (db.paintings.row(painting_id) is not none)
  claim if succeeds { is_study_of(db, painting_id, result) }

  // Two analysts' reports may be alike, and the gallery counts both.
  claim if succeeds {
    every spot in result.spots {
      spot.observations.size == access.entries(db, viewer, painting_id, spot.number)
        .count(entry => entry.withdrawn_at is none)
    }
  }

  painting = access.painting(db, viewer, painting_id)
  library = if painting.is_archived {
    access.frozen_pigments(db, viewer, painting_id)
  } else {
    access.pigments(db, viewer)
  }

  Study {
    painting: Painting(painting_id, painting),
    candidates: library.filter(pigment => not painting.set_aside.has(pigment.id)),
    set_aside: library.filter(pigment => painting.set_aside.has(pigment.id)),
    spots: access.spots(db, viewer, painting_id).map(((number, saved)) => Spot {
      number,
      details: spots.Details(saved),
      revision: saved.revision,
      layers: access.layers(db, viewer, painting_id, number).map(((layer, row)) => Layer {
        number: layer,
        name: row.name,
        revision: row.revision,
        may_change: access.may_change_layer(db, viewer, (painting_id, number, layer), row),
      }),
      observations: findings.standing_observations(access.entries(db, viewer, painting_id, number)),
      may_change: access.may_change_spot(db, viewer, (painting_id, number), saved),
    }),
  }
}

export query list(user: User, db: State, is_archived: Bool) -> List<Summary> {
  claim succeeds == (user.role >= Role.analyst.rank())
  claim if succeeds {
    every id: Text {
      (any card in result { card.painting.id == id })
        == (db.paintings.row(id)?.is_archived == is_archived)
    }
  }

  claim if succeeds {
    every card in result {
      card == Summary(study(db, access.viewer(user), card.painting.id))
    }
  }

  viewer = access.viewer(user)
  listed = access.paintings(db, viewer).filter(((_, saved)) => saved.is_archived == is_archived)
  listed.map(((id, _)) => Summary(study(db, viewer, id)))
}
