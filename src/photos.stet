// A painting's photograph, on which its spots are marked.
import calls
import server/backend { After, Request, Staff, Tx }
import server/backend_uploads { SavedFile }
import server/http
import ./access
import ./paintings
import ./state { database, Painting, Photo, State }

export mutation set(
  _: Staff,
  painting_id: Text,
  photo: calls.Upload<15_000_000>,
) -> After<NewPhoto, ()> {
  run in background

  After(NewPhoto { painting_id, photo })
}

data NewPhoto { painting_id: Text, photo: calls.Upload<15_000_000> }

NewPhoto is backend_uploads.Change {
  fn save(self, staff: Staff, edit db: State, edit tx: Tx, file: SavedFile) {
    claim paintings.keeps_candidates(db, old db)

    saved = access.painting(db, access.senior_viewer(staff), @painting_id)
    if not file.is_picture() { fail calls.invalid("Choose a JPEG, PNG or WebP picture.") }
    db.paintings.put(@painting_id, Painting { ..saved, photo: Photo { id: tx.new_id(), file } })
  }
}

pub fn send(caller: http.SignedIn<Text>, edit out: http.Stream, request: Request, id: Str) {
  folder = database.upload_folder()
  backend_uploads.send(request, caller, database.state(), folder, edit out, (db, user) => {
    access.painting(db, access.viewer(user), id).photo?.file else fail calls.not_found()
  })
}
