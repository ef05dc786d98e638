// How many more faults may join those that a sweep has chosen.

import ./lineage { Fault, Node }
import ./scope { Kind, Tally }
import ./threats { count_threats, has_room_for }

// The most faults of each kind that the caps have room for, and the most of both together. A larger
// sweep has a larger total, but the same room.
pub data Budget { room: Tally, total: Int }

// A kind that has no room can't be chosen at all, and one with room for the whole total is free.
pub fn Budget.is_capped(self) -> Bool { 0 < @room.crashes < @total or 0 < @room.losses < @total }

pub fn Budget.room_for(self, kind: Kind) -> Int {
  if kind is :crash { @room.crashes } else { @room.losses }
}

// What's left after one fault of this kind.
pub fn Budget.after(self, kind: Kind) -> Budget {
  crashes = @room.crashes - Int(kind is :crash)
  losses = @room.losses - Int(kind is :loss)
  Budget { room: Tally { crashes, losses }, total: @total - 1 }
}

// The caps have room for the cut's threats. If the total was too small for something that
// was left out, then they're within the total too.
pub spec fn fits(
  cut: [Fault],
  nodes: [Node],
  standing: [Bool],
  budget: Budget,
  is_total_too_small: Bool,
) -> Bool {
  has_room_for(budget.room, cut, nodes, standing)
    and (count_threats(cut, nodes, standing) <= budget.total or not is_total_too_small)
}
