// Entering and withdrawing paintings, and what members see of them.
import calls { Edit, Seen }
import server/backend { Staff, Tx, User }
import ./access
import ./account
import ./state { Intervention, Painting, Plan, State, Withdrawal, max_paintings }

pub type Details = state.Details
pub type Reason = state.Reason

// What members are told when a secretary has withdrawn a painting. `secretary` is their name.
pub data Notice { secretary: Text, reason: Text }

// `number` counts from 1, in the order of entry.
pub data Entry {
  key id: Text,
  number: Int,
  details: Details,
  painter: Text,
  is_mine: Bool,
  is_withdrawn: Bool,
  notice: Notice?,
  photo_version: Text?,
  has_thumbnail: Bool,
}

// In the order of entry.
pub fn entries(db: State, user: User, exhibition_id: Str) -> List<Entry> {
  // The page draws the wall from these, so they have to be the widths that it was filled by.
  claim every entry in result { db.paintings.row(entry.id)?.details == entry.details }
  claim gives_every_notice(result, db, exhibition_id)

  var found = List<Entry>()
  for (id, painting) in access.paintings(db, exhibition_id) {
    found.push(Entry {
      id,
      number: found.size + 1,
      details: painting.details,
      painter: account.name_of(db, painting.painter_id),
      is_mine: painting.painter_id == user.id,
      is_withdrawn: painting.withdrawal is not none,
      notice: painting.withdrawal?.intervention.map(it => Notice {
        secretary: account.name_of(db, it.secretary_id),
        reason: it.reason,
      }),
      photo_version: painting.photo?.version,
      has_thumbnail: painting.photo?.thumbnail is not none,
    })
  }

  found
}

// Each painting that a secretary has withdrawn is listed, with that secretary's name and reason.
pub spec fn gives_every_notice(listed: [Entry], db: State, exhibition_id: Text) -> Bool {
  saved = access.paintings(db, exhibition_id)
  listed.size == saved.size and every at, entry in listed {
    (id, painting) = saved[at]
    entry.id == id and match painting.withdrawal?.intervention {
      some(it) => entry.notice is some(notice)
        and notice.reason == it.reason
        and notice.secretary == (db.names.row(it.secretary_id) else "")
      none => entry.notice is none
    }
  }
}

export mutation enter(
  user: User,
  edit db: State,
  edit tx: Tx,
  exhibition_id: Text,
  details: Details,
) -> Text {
  plan = access.exhibition_at(db, exhibition_id, :entering).plan
  if db.entry_count(exhibition_id, user.id) >= plan.entry_limit {
    fail calls.invalid("You've entered as many paintings as this exhibition allows.")
  }

  if db.painting_count(exhibition_id) >= max_paintings {
    most = max_paintings.with_commas()
    fail calls.invalid("This exhibition already has {most} paintings, and can't take any more.")
  }

  check_fits(details, plan)
  id = tx.new_id()
  db.paintings.insert(id, Painting { exhibition_id, painter_id: user.id, details })
  id
}

export mutation change(user: User, edit db: State, id: Text, details: Edit<Details>) -> Details {
  var painting = access.own_painting(db, user, id)
  plan = access.exhibition_at(db, painting.exhibition_id, :entering).plan
  painting.details = details.over(painting.details)
  check_fits(painting.details, plan)
  db.paintings.put(id, painting)
  painting.details
}

export mutation remove(user: User, edit db: State, id: Text, seen: Seen<Details>) {
  painting = access.own_painting(db, user, id)
  _ = access.exhibition_at(db, painting.exhibition_id, :entering)
  seen.check_unchanged(painting.details)
  db.paintings.remove(id)
}

export mutation withdraw(user: User, edit db: State, edit tx: Tx, id: Text) {
  painting = access.own_painting(db, user, id)
  if db.stage_of(painting.exhibition_id) == :entering {
    fail calls.invalid("Entries are still open, so just remove the painting.")
  }

  mark_withdrawn(edit db, edit tx, id, painting, none)
}

export mutation withdraw_as_secretary(
  _secretary: Staff,
  edit db: State,
  edit tx: Tx,
  id: Text,
  reason: Reason,
) {
  painting = access.painting(db, id)
  if db.stage_of(painting.exhibition_id) == :entering {
    fail calls.invalid("Entries are still open, so only its painter can remove the painting.")
  }

  mark_withdrawn(edit db, edit tx, id, painting, Intervention { secretary_id: tx.user_id, reason })
}

// Once the vote has opened, ballots refer to a painting, so it's marked and not removed.
fn mark_withdrawn(
  edit db: State,
  edit tx: Tx,
  id: Str,
  take painting: Painting,
  intervention: Intervention?,
) {
  if painting.withdrawal is not none { return }
  painting.withdrawal = Withdrawal { id: tx.new_id(), at: tx.now, intervention }
  db.paintings.put(id, painting)
}

fn check_fits(details: Details, plan: Plan) {
  if not plan.layout.is_wide_enough_for(details.width) {
    fail calls.invalid("That's wider than the widest wall.", field: "width")
  }
}
