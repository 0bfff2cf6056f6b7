// Whether people can create their own accounts. The book says where emergency relays stand, so a
// coordinator has to invite each volunteer.
pub const anyone_may_join = false
