// Whether people can create their own accounts. They can't, since a stranger could then see who is
// away, and an engineer could confirm their own claim from a second account.
pub const anyone_may_join = false
