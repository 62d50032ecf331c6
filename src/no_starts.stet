// The addresses of a plan in which no rail has a start: each area is packed from 0.0, rail after
// rail. Today's rule, for every plan, is in blocks.stet, and is proved to agree with this one on
// such plans. Only claims use this file.
//
// Plans that were saved before rails had starts are wired as it says, so it's part of plan.json's
// format. Don't change what it means.
import ./areas { Area }
import ./blocks { aligned, bits }
import ./catalog { Kind }
import ./layout { Rail }

// How much of one area is taken by the earlier rails, and by the modules left of this slot.
pub spec fn used_bits(rails: [Rail], rail: Int, slot: Int, area: Area) -> Int {
  decreases (rail, slot)

  if slot > 0 and 0 <= rail < rails.size and slot <= rails[rail].modules.size {
    part = rails[rail].modules[slot - 1].part
    before = used_bits(rails, rail, slot - 1, area)
    if part.kind.area != area { return before }
    aligned(before, part.kind) + bits(part.kind, part.channels)
  } else if 0 < rail <= rails.size {
    used_bits(rails, rail - 1, rails[rail - 1].modules.size, area)
  } else {
    0
  }
}

// Where the signals of a module of this kind start, if it's in this slot.
pub spec fn first_bit(rails: [Rail], rail: Int, slot: Int, kind: Kind) -> Int {
  aligned(used_bits(rails, rail, slot, kind.area), kind)
}
