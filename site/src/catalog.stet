// Finds an exhibition's entries by id, which is how ballots, results and changes name them.
import ../../src/paintings { Entry }

pub type Catalog { by_id: Map<Text, Entry> }

pub fn Catalog.of(entries: [Entry]) -> Catalog {
  Catalog { by_id: Map.of(entries, entry => (entry.id, entry)) }
}

// For an id from the result, which only has entries.
pub fn Catalog.entry(self, id: Str) -> read Entry {
  @by_id.get(id) else panic("only entries are counted")
}

// In the same order. A ballot has a query of its own, so it may be ahead of the entries.
pub fn Catalog.with_ids(self, ids: [Text]) -> List<Entry> {
  ids.filter_map(id => @by_id.get(id).map(entry => copy entry))
}

pub fn quoted_title(entry: Entry) -> Text { "“{entry.details.title}”" }
