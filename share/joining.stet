// Whether people can create their own accounts. Every account has a vote, so a secretary invites
// them.
pub const anyone_may_join = false
