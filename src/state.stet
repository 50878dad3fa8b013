// What the server saves. rules.stet says how it may change, and access.stet who may see it.
import time
import server/members
import server/saved_state
import server/store
import ../share/measures { Wall }
import ./roles { Role }
import ./rules

// A form shows the message that follows each `where`.
pub type UserName = Text
  where not it.is_blank() and it.char_count() <= 100, "Enter a name of up to 100 characters."

pub type Title = Text
  where not it.is_blank() and it.char_count() <= 100, "Enter a title of up to 100 characters."

pub type Note = Text where it.char_count() <= 1_000, "Keep the note to 1,000 characters."
pub type EntryLimit = Int where 1 <= it <= 10, "Choose a number from 1 to 10."

// What the secretary decides about an exhibition. `entry_limit` is for each member.
pub data Plan {
  title: Title,
  note: Note = "",
  opening_day: time.Date? = none,
  wall: Wall,
  entry_limit: EntryLimit = 3,
}

pub type Stage = entering | voting | closed

pub data Exhibition { plan: Plan, stage: Stage = :entering }

pub type State {
  // By user id. Show these to others, and not email addresses.
  pub names: store.Table<Text, UserName> = store.Table(),
  pub exhibitions: store.Table<Text, Exhibition> = store.Table(),  // by id
}

pub State is store.Tables

pub const database = saved_state.Database<State>.new()

// Users sign in with an email address that they've shown is theirs. Their session is in a cookie.
pub const store_options: saved_state.Options = saved_state.Options {
  members: members.Options {
    token_transport: :cookie,
    names: :confirmed_emails,
    // So that an admin who leaves can be removed by another. Any admin can then demote or disable
    // the rest, so say that in your README.
    top_role: Role.admin.rank(),
  },
}

pub State is saved_state.Stored {
  keeps_members = true
  keeps_jobs = true
  staff_role = Role.secretary.rank()  // The lowest rank for an export that takes `Staff`.

  // This runs after every change, whichever mutation made it. If a rule is broken, nothing is
  // saved.
  fn rules(before: State, after: State, edit tx: saved_state.Tx) {
    // A new table won't compile until it's listed here.
    State { names: _, exhibitions: _ } = after
    rules.for_names(before, after, edit tx)
    rules.for_exhibitions(before, after, edit tx)
  }
}
