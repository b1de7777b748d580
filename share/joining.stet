// Whether people can create their own accounts. A claim is a request for the district's money, so
// a clerk has to invite each of them.
pub const anyone_may_join = false
