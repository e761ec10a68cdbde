// Makes well-formed claimants from generated numbers. A sketch is a tuple of a weight, a minimum
// and some room, and each test chooses their ranges by its types.

import apportion { Claimant }

pub type Count = Int where it >= 0
pub type Few = Int where 0 <= it <= 12

// `room` is how far the maximum is above the minimum.
pub fn claimant_of(weight: Int, minimum: Int, room: Int?) -> Claimant {
  Claimant { weight, minimum, maximum: room.map(extra => minimum + extra) }
}
