// Whether people can create their own accounts. Everyone who has one sees every worksheet, so they
// can't, and a chief engineer invites each of them.
pub const anyone_may_join = false
