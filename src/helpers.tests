// What the scenes share: a small cooperative, and the steps of an exhibition.
import calls { ExportCall }
import server/scenarios { TestClient }
import ../share/measures { Length, Wall }
import ./account { joined, signed_in }
import ./exhibitions { Overview, Plan }
import ./paintings { Details, Entry }

// `id` is that of an exhibition with 300 cm of wall, 10 cm gaps and two entries each.
pub data Show { id: Text, secretary: TestClient, ann: TestClient, bo: TestClient, cy: TestClient }

pub const spring = Plan { title: "Spring", wall: Wall { width: 300, gap: 10 }, entry_limit: 2 }

pub fn open_for_entries() -> Show {
  secretary = signed_in("admin")
  id = secretary.send(Server.exhibitions.create(spring))
  Show { id, secretary, ann: joined("ann"), bo: joined("bo"), cy: joined("cy") }
}

pub fn Show.address(self) -> Text { "/exhibitions/{@id}" }

pub fn Show.entering(self, title: Str, width: Length) -> ExportCall<Text> {
  Server.paintings.enter(@id, Details { title, width })
}

pub fn Show.overview(self) -> Overview { @secretary.send(Server.exhibitions.one(@id)) }

pub fn Show.entry(self, title: Str) -> Entry {
  entries = @overview().entries
  copy entries.first_where(entry => entry.details.title == title) else panic("it isn't entered")
}
