// When a list or a map that has shrunk gives back its room. The lists of crowds are lent from one
// to the next, and have their own rule in spare_lists.stet.

// Growing doubles the room, so twice what's needed is normal. Waiting for twice that again means
// that a size which only wavers never pays for shrinking and growing back.
const max_room_per_item = 4

// A number of items, which may be up to twice a Size.
pub type Need = Int where 0 <= it <= 1 << 57

// The allowance is the room that's too little to be worth giving back.
pub fn is_too_much_room(room: Size, needed: Need, allowance: Size) -> Bool {
  room > max_room_per_item * needed + allowance
}
