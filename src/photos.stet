// A painting's photo, which its painter can set while entries are open.
import calls
import server/backend { After, Request, Tx, User }
import server/backend_uploads { SavedFile }
import server/http
import ./access
import ./state { database, Photo, State }

data NewPhoto { painting_id: Text, photo: calls.Upload<8_000_000> }

NewPhoto is backend_uploads.Change {
  fn save(self, user: User, edit db: State, edit tx: Tx, file: SavedFile) {
    var painting = access.own_painting(db, user, @painting_id)
    _ = access.exhibition_at(db, painting.exhibition_id, :entering)
    if not file.is_picture() { fail calls.invalid("Choose a JPEG, PNG or WebP picture.") }

    painting.photo = Photo { version: tx.new_id(), file }
    db.paintings.put(@painting_id, painting)
  }
}

export mutation set(
  _user: User,
  painting_id: Text,
  photo: calls.Upload<8_000_000>,
) -> After<NewPhoto, ()> {
  run in background

  After(NewPhoto { painting_id, photo })
}

pub fn send(caller: http.SignedIn<Text>, edit out: http.Stream, request: Request, id: Str) {
  folder = database.upload_folder()
  backend_uploads.send(request, caller, database.state(), folder, edit out, (db, _) => {
    access.painting(db, id).photo?.file else fail calls.not_found()
  })
}
