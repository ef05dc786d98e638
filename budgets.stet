// How many more faults may join those that a sweep has chosen.

import ./scope { Kind, Tally }

// The most faults of each kind that the caps have room for, and the most of both together. A larger
// sweep has a larger total, but the same room.
pub data Budget { room: Tally, total: Int }

// A kind that has no room can't be chosen at all, and one with room for the whole total is free.
pub fn Budget.is_capped(self) -> Bool { 0 < @room.crashes < @total or 0 < @room.losses < @total }

pub fn Budget.room_for(self, kind: Kind) -> Int {
  if kind is :crash { @room.crashes } else { @room.losses }
}

// What's left after one fault of this kind.
pub fn Budget.after(self, kind: Kind) -> Budget {
  crashes = @room.crashes - Int(kind is :crash)
  losses = @room.losses - Int(kind is :loss)
  Budget { room: Tally { crashes, losses }, total: @total - 1 }
}
