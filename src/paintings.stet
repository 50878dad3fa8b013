// Entering and withdrawing paintings, and what members see of them.
import calls { Edit, Seen }
import server/backend { Tx, User }
import ./access
import ./account
import ./state { Painting, Plan, State, Withdrawal }

pub type Details = state.Details

// `number` counts from 1, in the order of entry.
pub data Entry {
  key id: Text,
  number: Int,
  details: Details,
  painter: Text,
  is_mine: Bool,
  is_withdrawn: Bool,
  photo_version: Text?,
}

// In the order of entry.
pub fn entries(db: State, user: User, exhibition_id: Str) -> List<Entry> {
  // The page draws the wall from these, so they have to be the widths that it was filled by.
  claim every entry in result { db.paintings.row(entry.id)?.details == entry.details }

  var found = List<Entry>()
  for (id, painting) in access.paintings(db, exhibition_id) {
    found.push(Entry {
      id,
      number: found.size + 1,
      details: painting.details,
      painter: account.name_of(db, painting.painter_id),
      is_mine: painting.painter_id == user.id,
      is_withdrawn: painting.withdrawal is not none,
      photo_version: painting.photo?.version,
    })
  }

  found
}

export mutation enter(
  user: User,
  edit db: State,
  edit tx: Tx,
  exhibition_id: Text,
  details: Details,
) -> Text {
  plan = access.exhibition_at(db, exhibition_id, :entering).plan
  if db.entry_count(exhibition_id, user.id) >= plan.entry_limit {
    fail calls.invalid("You've entered as many paintings as this exhibition allows.")
  }

  check_fits(details, plan)
  id = tx.new_id()
  db.paintings.insert(id, Painting { exhibition_id, painter_id: user.id, details })
  id
}

export mutation change(user: User, edit db: State, id: Text, details: Edit<Details>) -> Details {
  var painting = access.own_painting(db, user, id)
  plan = access.exhibition_at(db, painting.exhibition_id, :entering).plan
  painting.details = details.over(painting.details)
  check_fits(painting.details, plan)
  db.paintings.put(id, painting)
  painting.details
}

export mutation remove(user: User, edit db: State, id: Text, seen: Seen<Details>) {
  painting = access.own_painting(db, user, id)
  _ = access.exhibition_at(db, painting.exhibition_id, :entering)
  seen.check_unchanged(painting.details)
  db.paintings.remove(id)
}

// Once the vote has opened, ballots refer to a painting, so it's marked and not removed.
export mutation withdraw(user: User, edit db: State, edit tx: Tx, id: Text) {
  var painting = access.own_painting(db, user, id)
  if db.stage_of(painting.exhibition_id) == :entering {
    fail calls.invalid("Entries are still open, so just remove the painting.")
  }

  if painting.withdrawal is not none { return }
  painting.withdrawal = Withdrawal { id: tx.new_id(), at: tx.now }
  db.paintings.put(id, painting)
}

fn check_fits(details: Details, plan: Plan) {
  if details.width > plan.wall.width {
    fail calls.invalid("That's wider than the whole wall.", field: "width")
  }
}
