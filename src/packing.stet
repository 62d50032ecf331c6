// The addressing rule, as the claims state it. None of this is built into the program.
//
// It's also part of plan.json's format, since a saved plan's installed addresses are worked out
// from its layout by this rule. So don't edit it: state a new rule beside it, for plans that say
// so.
import ./catalog { Kind }
import ./layout { Rail }

// A digital signal takes a bit, and an analog one a word.
pub spec fn bits(kind: Kind, signals: Int) -> Int {
  if kind.is_analog { 16 * signals } else { signals }
}

// A word starts at an even byte, and a bit anywhere.
pub spec fn aligned(bit: Int, kind: Kind) -> Int {
  if kind.is_analog { (bit + 15) / 16 * 16 } else { bit }
}

// How much of one area is taken by the earlier rails, and by the modules left of this slot.
pub spec fn used_bits(rails: [Rail], rail: Int, slot: Int, is_output: Bool) -> Int {
  decreases (rail, slot)

  if slot > 0 and 0 <= rail < rails.size and slot <= rails[rail].modules.size {
    part = rails[rail].modules[slot - 1].part
    before = used_bits(rails, rail, slot - 1, is_output)
    if part.kind.is_output != is_output { return before }
    aligned(before, part.kind) + bits(part.kind, part.channels)
  } else if 0 < rail <= rails.size {
    used_bits(rails, rail - 1, rails[rail - 1].modules.size, is_output)
  } else {
    0
  }
}

// Where the signals of a module of this kind start, if it's in this slot.
pub spec fn first_bit(rails: [Rail], rail: Int, slot: Int, kind: Kind) -> Int {
  aligned(used_bits(rails, rail, slot, kind.is_output), kind)
}

// An area is at least as full at a later position.
pub proof fn only_fills(
  rails: [Rail],
  rail: Int,
  slot: Int,
  later_rail: Int,
  later_slot: Int,
  is_output: Bool,
) {
  require 0 <= rail <= later_rail < rails.size, rail < later_rail or slot <= later_slot
  require 0 <= slot <= rails[rail].modules.size, 0 <= later_slot <= rails[later_rail].modules.size
  decreases (later_rail, later_slot)

  claim used_bits(rails, rail, slot, is_output)
    <= used_bits(rails, later_rail, later_slot, is_output)

  if rail == later_rail and slot == later_slot { return }
  if later_slot > 0 {
    only_fills(rails, rail, slot, later_rail, later_slot - 1, is_output)
  } else {
    only_fills(rails, rail, slot, later_rail - 1, rails[later_rail - 1].modules.size, is_output)
  }
}
