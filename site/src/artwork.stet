// Pictures of paintings. One that has no photo gets a stand-in, whose colors and shapes come from
// its title, so that it can be told from the others on the ballot and on the wall.
import browser
import sha256
import extra/zoomable { Zoomable }
import widgets/dialog
import ../../share/pictures { Kind }
import ../../src/paintings { Details, Entry }
import ./photo_queue { Awaited }
import ./plan_parts { cm }

pub fn size_text(details: Details) -> Text {
  if details.height is some(height) {
    "{details.width.with_commas()} × {cm(height)}"
  } else {
    "{cm(details.width)} wide"
  }
}

// Every drawing gets its heights here. A painting with none is drawn as a landscape that's at most
// a meter high.
pub fn drawn_height(details: Details) -> Int {
  // The wall is scaled to its tallest painting, so none is drawn higher than a gallery's ceiling.
  claim 1 <= result <= 400
  claim if details.height is some(height) and height <= 400 { result == height }

  min(details.height else (details.width * 3 / 4).clamp(1, 100), 400)
}

// This is none if the painting has no such picture.
fn address_of(entry: Entry, kind: Kind) -> Url? {
  version = try entry.photo_version
  address: Url = match kind {
    :photo => "/photos/{entry.id}?version={version}"
    :thumbnail if entry.has_thumbnail => "/photos/{entry.id}/thumbnail?version={version}"
    :thumbnail => return none
  }

  address
}

// The thumbnail, unless there's none or `needs_detail`. It's empty until a picture has come.
view Photo(entry: Entry, needs_detail: Bool = false) {
  small = address_of(entry, :thumbnail)
  whole = if needs_detail or small is none { address_of(entry, :photo) } else { none }

  if small is some(address) { <Awaited address={address} kind={:thumbnail}/> }
  if whole is some(address) { <Awaited address={address} kind={:photo}/> }
  if (photo_queue.file(whole) else photo_queue.file(small)) is some(file) {
    <img file={file} alt="" draggable="false"/>
  }
}

pub view Thumbnail(entry: Entry) {
  <span class="thumbnail">
    if entry.photo_version is not none {
      <Photo entry={entry}/>
    } else {
      <svg viewBox="0 0 {entry.details.width} {drawn_height(entry.details)}" aria-hidden="true">
        <Canvas entry={entry}/>
      </svg>
    }
  </span>
}

// A thumbnail that opens the painting at full size.
pub view Enlargeable(entry: Entry) {
  live title = entry.details.title
  var is_open = false

  <button
    type="button"
    class="plain enlarge"
    aria-label="Look closer at {@title}"
    on.click={@is_open = true}
  >
    <Thumbnail entry={entry}/>
  </button>
  if @is_open {
    <dialog.Dialog class="close-up" aria-label={@title} on.close={@is_open = false}>
      <div class="stack">
        <div class="row">
          <hgroup><h2>{@title}</h2><p>"{entry.painter} · {size_text(entry.details)}"</p></hgroup>
          <button type="button" class="end" on.click={@is_open = false}>"Close"</button>
        </div>
        if address_of(entry, :photo) is some(address) {
          <Zoomable label={@title}>
            <img src={address} alt={@title} on.mount={await cancel_when_gone(element)}/>
          </Zoomable>
        } else {
          <Thumbnail entry={entry}/>
          <p class="muted">"This picture is only a stand-in, since the painting has no photo."</p>
        }
      </div>
    </dialog.Dialog>
  }
}

// A browser goes on fetching a picture that has left the page, which would keep a connection busy.
fn cancel_when_gone(picture: HTMLImageElement) {
  on_exit(() => picture.remove_attribute("src"))
  await sleep(forever)
}

// Goes inside a drawing whose unit is a centimeter.
pub view Canvas(entry: Entry, is_zoomed: Bool = false) {
  (width, height) = (entry.details.width, drawn_height(entry.details))

  if entry.photo_version is not none {
    <foreignObject class="canvas" width={width} height={height}>
      <Photo entry={entry} needs_detail={is_zoomed}/>
    </foreignObject>
  } else {
    <svg width={width} height={height} viewBox="0 0 100 100" preserveAspectRatio="xMidYMid slice">
      <StandIn title={entry.details.title}/>
    </svg>
  }
}

table Scheme | sky: Literal | sun: Literal | far: Literal | near: Literal | ground: Literal {
  morning    | "#f9d577"    | "#d2303f"    | "#3fa37c"    | "#17694e"     | "#1c3fa8"
  noon       | "#7cc6e6"    | "#fff3c4"    | "#2f7fb8"    | "#1d8560"     | "#e9b44c"
  dusk       | "#ee7b5b"    | "#ffd66b"    | "#93386b"    | "#52296b"     | "#1f2a66"
  night      | "#1a2766"    | "#f7ecd0"    | "#3556b8"    | "#14806f"     | "#0e4740"
  hibiscus   | "#f7c6c0"    | "#f2a922"    | "#e0566a"    | "#a82242"     | "#23745a"
  clay       | "#f4e6c8"    | "#e2622b"    | "#d99a3d"    | "#a4502a"     | "#1f8f9c"
  lagoon     | "#bfe6d4"    | "#ef5d60"    | "#37b0a6"    | "#16708a"     | "#f2c14e"
}

// A sun over two hills.
pub view StandIn(title: Str) {
  live dice = sha256.sha256(title).map(byte => Int(byte))
  live scheme = Scheme.all[@dice[0] % Scheme.all.size]

  (peak, hill) = (20 + @dice[1] % 60, 15 + @dice[2] % 70)

  <rect width="100" height="100" fill={@scheme.sky}/>
  <circle cx={22 + @dice[3] % 56} cy={27 + @dice[4] % 10} r={7 + @dice[5] % 8} fill={@scheme.sun}/>
  <path d="M-40 90 L{peak} {34 + @dice[6] % 14} L140 90 Z" fill={@scheme.far}/>
  <path d="M-30 92 Q{hill} {22 + @dice[7] % 24} 130 92 Z" fill={@scheme.near}/>
  <path d="M0 77 Q25 {68 + @dice[8] % 18} 50 77 T100 77 V100 H0 Z" fill={@scheme.ground}/>
}
