// A study is a painting, with all that the lab has learned of it.
import server/backend { User }
import ../share/pigment { Pigment }
import ../share/reasoning { Report, count_disputed, count_unexplained }
import ./access
import ./findings
import ./paintings { Label }
import ./spots
import ./state { State }

pub data Painting { key id: Text, label: Label, photo_id: Text?, is_archived: Bool }

fn Painting.new(id: Str, saved: state.Painting) -> Painting {
  Painting { id, label: Label(saved), photo_id: saved.photo?.id, is_archived: saved.is_archived }
}

// `reports` has only the findings that stand.
pub data Spot { key number: Int, details: spots.Details, reports: List<Report>, may_change: Bool }

pub data Study {
  painting: Painting,
  candidates: List<Pigment>,
  set_aside: List<Pigment>,
  spots: List<Spot>,
}

// A study's card in the gallery.
// An element is counted once for each spot at which it's undecided or unexplained.
pub data Summary { painting: Painting, spots: Int, findings: Int, undecided: Int, unexplained: Int }

fn Summary.new(whole: Study) -> Summary {
  claim result.painting == whole.painting and result.spots == whole.spots.size
  claim result.findings == whole.spots.flat_map(spot => spot.reports).size
  claim result.undecided == whole.spots.sum(spot => count_disputed(spot.reports))
  claim result.unexplained
    == whole.spots.sum(spot => count_unexplained(spot.reports, whole.candidates))

  Summary {
    painting: whole.painting,
    spots: whole.spots.size,
    findings: whole.spots.sum(spot => spot.reports.size),
    undecided: whole.spots.sum(spot => reasoning.elements_with(spot.reports, :undecided).size),
    unexplained: whole.spots.sum(
      spot => reasoning.unexplained(spot.reports, whole.candidates).size
    ),
  }
}

export query one(user: User, db: State, painting_id: Text) -> Study {
  study(db, access.viewer(user), painting_id)
}

pub fn study(db: State, viewer: access.Viewer, painting_id: Str) -> Study {
  painting = access.painting(db, viewer, painting_id)
  library = access.pigments(db, viewer)
  Study {
    painting: Painting(painting_id, painting),
    candidates: library.filter(pigment => not painting.set_aside.has(pigment.id)),
    set_aside: library.filter(pigment => painting.set_aside.has(pigment.id)),
    spots: access.spots(db, viewer, painting_id).map(((number, saved)) => Spot {
      number,
      details: spots.Details(saved),
      reports: findings.standing_reports(access.entries(db, viewer, painting_id, number)),
      may_change: viewer.may_change(saved),
    }),
  }
}

export query list(user: User, db: State, is_archived: Bool) -> List<Summary> {
  viewer = access.viewer(user)
  listed = access.paintings(db, viewer).filter(((_, saved)) => saved.is_archived == is_archived)
  listed.map(((id, _)) => Summary(study(db, viewer, id)))
}
