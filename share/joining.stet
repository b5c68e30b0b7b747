// Whether people can create their own accounts. They can't, since a student could then check their
// own plan from a second one. An instructor invites each of them.
pub const anyone_may_join = false
