// Whether people can create their own accounts. They can't, since whoever is signed in sees all of
// the company's plans, so an admin invites each of them.
pub const anyone_may_join = false
