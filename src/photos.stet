// A painting's photo, which its painter can set while entries are open.
import calls
import server/backend { After, Request, Tx, User }
import server/backend_uploads { SavedFile }
import server/http
import ../share/pictures { Kind, max_photo, max_thumbnail }
import ./access
import ./state { database, Photo, State }

data NewPhoto {
  painting_id: Text,
  photo: calls.Upload<max_photo>,
  thumbnail: calls.Upload<max_thumbnail>?,
}

NewPhoto is backend_uploads.Change {
  fn save(self, user: User, edit db: State, edit tx: Tx, files: [SavedFile]) {
    var painting = access.own_painting(db, user, @painting_id)
    _ = access.exhibition_at(db, painting.exhibition_id, :entering)
    if not files.all(file => file.is_picture()) {
      fail calls.invalid("Choose a JPEG, PNG or WebP picture.")
    }

    painting.photo = Photo { version: tx.new_id(), file: files[0], thumbnail: files.get(1) }
    db.paintings.put(@painting_id, painting)
  }
}

// The page makes the thumbnail, since the server has nothing to decode a picture with.
export mutation set(
  _user: User,
  painting_id: Text,
  photo: calls.Upload<max_photo>,
  thumbnail: calls.Upload<max_thumbnail>? = none,
) -> After<NewPhoto, ()> {
  run in background

  After(NewPhoto { painting_id, photo, thumbnail })
}

type Caller = http.SignedIn<Text>

pub fn send_photo(caller: Caller, edit out: http.Stream, request: Request, id: Str) {
  send(:photo, caller, edit out, request, id)
}

pub fn send_thumbnail(caller: Caller, edit out: http.Stream, request: Request, id: Str) {
  send(:thumbnail, caller, edit out, request, id)
}

fn send(kind: Kind, caller: Caller, edit out: http.Stream, request: Request, id: Str) {
  folder = database.upload_folder()
  backend_uploads.send(request, caller, database.state(), folder, edit out, (db, _) => {
    photo = access.painting(db, id).photo else fail calls.not_found()
    match kind {
      :photo => photo.file
      :thumbnail => photo.thumbnail else fail calls.not_found()
    }
  })
}
