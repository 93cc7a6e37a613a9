// Whether people can create their own accounts. Dinner is for the riad's guests, so the host
// invites each of them.
pub const anyone_may_join = false
