// A crowd's list of followers, together with its room.
//
// The list is lent to an open crowd, goes to the front when the crowd's leader leaves, and comes
// back to the spare lists once it's empty.

// The gap is how much later it arrived than the event in front of it.
pub data Follower<T: Owned> { gap: u16, value: T }

// A List can't say how much room it has, so that's kept beside it. It's the longest that the list
// is known to have been, and is brought up to date when the crowd has stopped growing.
pub data Followers<T: Owned> { list: List<Follower<T>> = [], room: Size = 0 }
