// A kitchen's lists are nobody else's business, so a chef has to invite each person.
pub const anyone_may_join = false
