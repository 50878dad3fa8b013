// Which of a painting's pictures to fetch and show. photo_queue.stet fetches them.
import ../../share/pictures { Kind }
import ../../src/paintings { Entry }
import ./photo_queue { Awaited }

// This is none if the painting has no such picture.
pub fn address_of(entry: Entry, kind: Kind) -> Url? {
  version = try entry.photo_version
  address: Url = match kind {
    :photo => "/photos/{entry.id}?version={version}"
    :thumbnail if entry.has_thumbnail => "/photos/{entry.id}/thumbnail?version={version}"
    :thumbnail => return none
  }

  address
}

// The thumbnail, unless there's none or `needs_detail`. It's empty until a picture has come.
pub view Photo(entry: Entry, needs_detail: Bool = false) {
  small = address_of(entry, :thumbnail)
  whole = if needs_detail or small is none { address_of(entry, :photo) } else { none }

  if small is some(address) { <Awaited address={address} kind={:thumbnail}/> }
  if whole is some(address) { <Awaited address={address} kind={:photo}/> }
  if (photo_queue.file(whole) else photo_queue.file(small)) is some(file) {
    <img file={file} alt="" draggable="false"/>
  }
}
