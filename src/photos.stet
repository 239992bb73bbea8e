// A painting's photograph, on which its spots are marked, and the ones that it has replaced.
import calls
import server/backend { After, Request, Staff, Tx }
import server/backend_uploads { SavedFile }
import server/http
import ./access
import ./paintings
import ./state { database, Painting, Photo, State }

// `replacing` is the id of the photograph that its sender saw when they chose this one, if any.
export mutation set(
  _: Staff,
  painting_id: Text,
  replacing: Text?,
  photo: calls.Upload<15_000_000>,
) -> After<NewPhoto, ()> {
  run in background

  After(NewPhoto { painting_id, replacing, photo })
}

data NewPhoto { painting_id: Text, replacing: Text?, photo: calls.Upload<15_000_000> }

NewPhoto is backend_uploads.Change {
  fn save(self, staff: Staff, edit db: State, edit tx: Tx, file: SavedFile) {
    claim paintings.keeps_candidates(db, old db)
    claim if succeeds { replaces_only(db, old db, @painting_id, @replacing) }

    saved = access.painting(db, access.senior_viewer(staff), @painting_id)
    if not file.is_picture() { fail calls.invalid("Choose a JPEG, PNG or WebP picture.") }
    db.paintings.put(@painting_id, showing(saved, Photo { id: tx.new_id(), file }, @replacing))
  }
}

// The only photograph that has gone from a painting is the one that was named.
spec fn replaces_only(db: State, earlier: State, painting_id: Text, replacing: Text?) -> Bool {
  db.paintings.differs_only_at(earlier.paintings, painting_id)
    and earlier.paintings.row(painting_id) is some(was)
    and was.photo?.id == replacing
}

// A photograph that's put back gets a new id too, so this notices one that has gone and returned.
fn showing(saved: Painting, photo: Photo, replacing: Text?) -> Painting {
  claim succeeds == (saved.photo?.id == replacing)

  if saved.photo?.id != replacing {
    fail calls.invalid(
      "{photo.file.name} wasn't saved, because the painting has been given another photograph since you chose it."
    )
  }

  var earlier_photos = saved.earlier_photos.filter(other => other.file != photo.file)
  if saved.photo is some(replaced) { earlier_photos.push(replaced) }
  Painting { ..saved, photo, earlier_photos }
}

pub data EarlierPhoto { key id: Text, file_name: Text }

// Gives the one that was replaced last first.
export query earlier(staff: Staff, db: State, painting_id: Text) -> List<EarlierPhoto> {
  saved = access.painting(db, access.senior_viewer(staff), painting_id)
  saved.earlier_photos.reversed().map(it => EarlierPhoto { id: it.id, file_name: it.file.name })
}

export mutation put_back(
  staff: Staff,
  edit db: State,
  edit tx: Tx,
  painting_id: Text,
  replacing: Text?,
  photo_id: Text,
) {
  claim paintings.keeps_candidates(db, old db)
  claim if succeeds { replaces_only(db, old db, painting_id, replacing) }

  viewer = access.senior_viewer(staff)
  file = access.earlier_photo(db, viewer, painting_id, photo_id)
  saved = access.painting(db, viewer, painting_id)
  db.paintings.put(painting_id, showing(saved, Photo { id: tx.new_id(), file }, replacing))
}

pub fn send(caller: http.SignedIn<Text>, edit out: http.Stream, request: Request, id: Str) {
  folder = database.upload_folder()
  backend_uploads.send(request, caller, database.state(), folder, edit out, (db, user) => {
    access.painting(db, access.viewer(user), id).photo?.file else fail calls.not_found()
  })
}

pub fn send_earlier(
  caller: http.SignedIn<Text>,
  edit out: http.Stream,
  request: Request,
  id: Str,
  photo_id: Str,
) {
  folder = database.upload_folder()
  backend_uploads.send(request, caller, database.state(), folder, edit out, (db, user) => {
    access.earlier_photo(db, access.viewer(user), id, photo_id)
  })
}
