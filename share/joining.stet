// Whether people can create their own accounts. If not, the owner has to invite each of them.
// A stylist who could join as a supporter would work out the others' pay from the monthly totals.
pub const anyone_may_join = false
