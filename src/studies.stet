// A study is a painting, with all that the lab has learned of it.
import server/backend { User }
import ./access
import ./paintings { Label }
import ./state { State }

pub data Painting { key id: Text, label: Label, photo_id: Text?, is_archived: Bool }

fn Painting.new(id: Str, saved: state.Painting) -> Painting {
  Painting { id, label: Label(saved), photo_id: saved.photo?.id, is_archived: saved.is_archived }
}

pub data Study { painting: Painting }

// A study's card in the gallery.
pub data Summary { painting: Painting }

export query one(user: User, db: State, painting_id: Text) -> Study {
  saved = access.painting(db, access.viewer(user), painting_id)
  Study { painting: Painting(painting_id, saved) }
}

export query list(user: User, db: State, is_archived: Bool) -> List<Summary> {
  access.paintings(db, access.viewer(user))
    .filter(((_, saved)) => saved.is_archived == is_archived)
    .map(((id, saved)) => Summary { painting: Painting(id, saved) })
}
