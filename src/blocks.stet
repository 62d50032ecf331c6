// Today's addressing rule, which lays out the input area and the output area by the rails' starts.
// The spec functions state it, and `Origins.new` works out each rail's origin, which is the bit
// that its signals are packed from.
//
// The rule is part of plan.json's format, since a saved plan's installed addresses are worked out
// by it. So don't change what it means: state a new rule beside it, for plans that say so.
import ./areas { Area }
import ./catalog { Kind }
import ./layout { Module, Rail }

// A digital signal takes a bit, and an analog one a word.
pub spec fn bits(kind: Kind, signals: Int) -> Int {
  if kind.is_analog { 16 * signals } else { signals }
}

// A word starts at an even byte, and a bit anywhere.
pub spec fn aligned(bit: Int, kind: Kind) -> Int {
  if kind.is_analog { (bit + 15) / 16 * 16 } else { bit }
}

// A rail without a start is in the block of the rail above. The top one's block starts at 0.0.
pub spec fn block_start(rails: [Rail], rail: Int, area: Area) -> Int {
  decreases rail
  claim result >= 0

  if not 0 <= rail < rails.size { return 0 }
  start = rails[rail].starts.of_area(area) else return block_start(rails, rail - 1, area)
  8 * start.byte + start.bit
}

// Blocks go in order of their starts. Otherwise, and inside a block, the upper rail goes first.
pub spec fn is_earlier(rails: [Rail], a: Int, b: Int, area: Area) -> Bool {
  (start_a, start_b) = (block_start(rails, a, area), block_start(rails, b, area))
  start_a < start_b or (start_a == start_b and a < b)
}

// Where the first `count` modules end in one area, if they're packed from `origin`.
pub spec fn packed_end(modules: [Module], count: Int, origin: Int, area: Area) -> Int {
  decreases count
  claim result >= origin

  if not 0 < count <= modules.size { return origin }
  part = modules[count - 1].part
  before = packed_end(modules, count - 1, origin, area)
  if part.kind.area != area { return before }
  aligned(before, part.kind) + bits(part.kind, part.channels)
}

pub spec fn rail_end(rail: Rail, origin: Int, area: Area) -> Int {
  packed_end(rail.modules, rail.modules.size, origin, area)
}

// Where the first signal of the module in this slot goes, if the rail is packed from `origin`.
pub spec fn module_begin(rail: Rail, slot: Int, origin: Int) -> Int {
  kind = rail.modules.get(slot)?.part.kind else return origin
  aligned(packed_end(rail.modules, slot, origin, kind.area), kind)
}

// Where the rail's first signal goes, if it's packed from `origin`.
pub spec fn rail_begin(rail: Rail, origin: Int, area: Area) -> Int {
  slot = rail.modules.find_where(module => module.part.kind.area == area) else return origin
  aligned(origin, rail.modules[slot].part.kind)
}

// Rail `a` has signals, and they go before rail `b`'s. A rail that has none takes no room.
pub spec fn is_ahead(rails: [Rail], a: Int, b: Int, area: Area) -> Bool {
  0 <= a < rails.size and rails[a].has_signals(area) and is_earlier(rails, a, b, area)
}

// The rail is packed from its block's start, or straight after the earlier rails if they've run
// past that.
pub spec fn is_placed(origins: [Size], rails: [Rail], rail: Int, area: Area) -> Bool {
  if origins.size != rails.size or not 0 <= rail < rails.size { return false }
  (origin, start) = (origins[rail], block_start(rails, rail, area))
  origin >= start
    and every a, other in rails {
      if is_ahead(rails, a, rail, area) { rail_end(other, origins[a], area) <= origin }
    }
    and (origin == start or any a, other in rails {
      is_ahead(rails, a, rail, area) and rail_end(other, origins[a], area) == origin
    })
}

pub spec fn is_laid_out(origins: [Size], rails: [Rail], area: Area) -> Bool {
  origins.size == rails.size
    and every rail in 0..rails.size { is_placed(origins, rails, rail, area) }
}

// A rail without a start is packed straight after the one above, so nothing comes between the two.
pub proof fn continues_the_rail_above(origins: [Size], rails: [Rail], rail: Int, area: Area) {
  require is_laid_out(origins, rails, area), 0 < rail < rails.size
  require rails[rail].starts.of_area(area) is none

  claim origins[rail] == rail_end(rails[rail - 1], origins[rail - 1], area)
}

pub proof fn other_area_takes_no_room(modules: [Module], count: Int, origin: Int, area: Area) {
  require 0 <= count <= modules.size
  require every slot in 0..count { modules[slot].part.kind.area != area }
  decreases count

  claim packed_end(modules, count, origin, area) == origin

  if count > 0 { other_area_takes_no_room(modules, count - 1, origin, area) }
}

pub proof fn same_begin_same_end(rail: Rail, count: Int, a: Int, b: Int, area: Area) {
  require 0 <= count <= rail.modules.size
  require rail_begin(rail, a, area) == rail_begin(rail, b, area)
  decreases count

  spec end_a = packed_end(rail.modules, count, a, area)
  spec end_b = packed_end(rail.modules, count, b, area)
  claim if any slot in 0..count { rail.modules[slot].part.kind.area == area } {
    end_a == end_b
  } else {
    end_a == a and end_b == b
  }

  if count > 0 { same_begin_same_end(rail, count - 1, a, b, area) }
}

// Each rail's origin, in each area.
pub data Origins { inputs: List<Size>, outputs: List<Size> }

pub fn Origins.of_area(self, area: Area) -> [Size] {
  if area is :outputs { @outputs } else { @inputs }
}

pub spec fn Origins.suit(self, rails: [Rail]) -> Bool {
  is_laid_out(@inputs, rails, :inputs) and is_laid_out(@outputs, rails, :outputs)
}

pub fn Origins.new(rails: [Rail]) -> Origins {
  claim result.suit(rails)

  Origins { inputs: lay_out(rails, :inputs), outputs: lay_out(rails, :outputs) }
}

// A block's rails are neighbors and share a start, so sorting the rails keeps each block together.
fn lay_out(rails: [Rail], area: Area) -> List<Size> {
  claim is_laid_out(result, rails, area)

  starts = block_starts(rails, area)
  order = rising_order(starts)
  var origins = copy starts, used: Size = 0
  for turn, rail in order {
    invariant every done in 0..turn { is_placed(origins, rails, order[done], area) }
    invariant every done in 0..turn { reach(origins, rails, order[done], area) <= used }
    invariant used == 0 or any done in 0..turn { reach(origins, rails, order[done], area) == used }

    // Every rail that could push this one has had its turn.
    prove every a in 0..rails.size {
      if is_earlier(rails, a, rail, area) {
        any done in 0..turn { order[done] == a }
      }
    }

    origins[rail] = max(starts[rail], used)
    if rails[rail].has_signals(area) { used = pack(rails[rail], origins[rail], area) }
  }

  origins
}

// How far the rail's signals run, or 0 if it has none.
spec fn reach(origins: [Size], rails: [Rail], rail: Int, area: Area) -> Int {
  if not 0 <= rail < min(rails.size, origins.size) or not rails[rail].has_signals(area) { return 0 }

  rail_end(rails[rail], origins[rail], area)
}

fn block_starts(rails: [Rail], area: Area) -> List<Size> {
  claim result.size == rails.size
    and every rail, start in result { start == block_start(rails, rail, area) }

  var starts = List<Size>(), start: Size = 0
  for rail in rails {
    if rail.starts.of_area(area) is some(own) { start = own.bits() }
    starts.push(start)
  }

  starts
}

// Returns the positions of the starts, from the lowest to the highest.
fn rising_order(starts: [Size]) -> List<Size> {
  claim every rail in result { rail < starts.size }
  claim every rail in 0..starts.size { result.has(rail) }
  claim every i, a in result {
    every j, b in result {
      if i < j { (starts[a], a) < (starts[b], b) }
    }
  }

  var order = List.filled_by(starts.size, rail => Size(rail))
  order.sort_by(rail => (starts[rail], rail))
  order
}

// Returns where the rail's signals end.
fn pack(rail: Rail, origin: Size, area: Area) -> Size {
  claim result == rail_end(rail, origin, area)

  var used = origin
  for module in rail.modules {
    kind = module.part.kind
    if kind.area != area { continue }
    used = used.round_up(signal_bits(kind)) + signal_bits(kind) * module.part.channels
  }

  used
}

pub const word_bits = 16

pub fn signal_bits(kind: Kind) -> Size {
  if kind.is_analog { word_bits } else { 1 }
}
