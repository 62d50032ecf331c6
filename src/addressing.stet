// Gives each signal an address by the rule in blocks.stet, and finds the ones that differ between
// two versions.
part proofs/addresses

import ./areas { Area }
import ./blocks { Origins, signal_bits, word_bits }
import ./catalog { Kind }
import ./layout { Layout, Module, ModuleId, Position, Rail }
import ./no_starts

pub data SignalId { module: ModuleId, channel: Size }

// `bit` counts from the start of the input area or the output area. Digital and analog signals
// share an area, so IW2 covers I2.0 to I3.7.
pub data Address { kind: Kind, bit: Size } where not kind.is_analog or bit % word_bits == 0

pub type Addresses = Map<SignalId, Address>

spec fn spelling(address: Address) -> [u8] {
  byte = decimal(address.bit / 8)
  match address.kind {
    :digital_input => "I" + byte + "." + decimal(address.bit % 8)
    :digital_output => "Q" + byte + "." + decimal(address.bit % 8)
    :analog_input => "IW" + byte
    :analog_output => "QW" + byte
  }
}

pub fn Address.label(self) -> Text {
  claim result == spelling(self)

  area = @kind.area.letter
  if @kind.is_analog { "{area}W{@bit / 8}" } else { "{area}{@bit / 8}.{@bit % 8}" }
}

pub proof fn labels_are_distinct(a: Address, b: Address) { claim a == b or a.label() != b.label() }

pub fn label_or(address: Address?, otherwise: Str) -> Text {
  if address is some(known) { known.label() } else { otherwise }
}

spec fn end_bit(address: Address) -> Int {
  address.bit + if address.kind.is_analog { 16 } else { 1 }
}

spec fn overlap(a: Address, b: Address) -> Bool {
  a.kind.area == b.kind.area and a.bit < end_bit(b) and b.bit < end_bit(a)
}

pub spec fn are_apart(addresses: Addresses) -> Bool {
  every first, a in addresses {
    every second, b in addresses { first == second or not overlap(a, b) }
  }
}

// Each channel has an address of the module's kind.
spec fn is_addressed(module: Module, addresses: Addresses) -> Bool {
  every channel in 0..module.part.channels {
    addresses.get(SignalId { module: module.id, channel }) is some(address)
      and address.kind == module.part.kind
  }
}

pub spec fn are_complete(addresses: Addresses, layout: Layout) -> Bool {
  every rail in layout.rails {
    every module in rail.modules { is_addressed(module, addresses) }
  }
}

spec fn is_signal_of(signal: SignalId, module: Module) -> Bool {
  signal.module == module.id and signal.channel < module.part.channels
}

// Only the channels of the layout's modules have addresses.
pub spec fn has_no_strays(addresses: Addresses, layout: Layout) -> Bool {
  every signal, _ in addresses {
    any rail in layout.rails {
      any module in rail.modules { is_signal_of(signal, module) }
    }
  }
}

spec fn starts_at(module: Module, first_bit: Int, addresses: Addresses) -> Bool {
  every channel in 0..module.part.channels {
    addresses.get(SignalId { module: module.id, channel }) is some(address)
      and address.bit == first_bit + blocks.bits(module.part.kind, channel)
  }
}

// Each area is packed from 0.0, rail after rail, with no regard to starts.
pub spec fn are_packed_from_zero(addresses: Addresses, layout: Layout) -> Bool {
  every r, rail in layout.rails {
    every slot, module in rail.modules {
      starts_at(module, no_starts.first_bit(layout.rails, r, slot, module.part.kind), addresses)
    }
  }
}

// The rail's signals in one area are packed from this bit, from left to right.
pub spec fn is_packed_from(rail: Rail, origin: Int, area: Area, addresses: Addresses) -> Bool {
  every slot, module in rail.modules {
    if module.part.kind.area == area {
      starts_at(module, blocks.module_begin(rail, slot, origin), addresses)
    }
  }
}

// Where a rail's first signal goes settles where all of them go.
pub proof fn first_settles_the_rest(rail: Rail, a: Int, b: Int, area: Area, addresses: Addresses) {
  require blocks.rail_begin(rail, a, area) == blocks.rail_begin(rail, b, area)
  require is_packed_from(rail, a, area, addresses)

  claim is_packed_from(rail, b, area, addresses)

  prove every slot, module in rail.modules {
    if module.part.kind.area == area {
      blocks.module_begin(rail, slot, a) == blocks.module_begin(rail, slot, b)
    }
  } by {
    blocks.same_begin_same_end(rail, slot, a, b, area)
  }
}

// Each signal is at the bit that its position and the rails' starts give it.
pub spec fn are_in_blocks(addresses: Addresses, layout: Layout, origins: Origins) -> Bool {
  origins.suit(layout.rails) and every r, rail in layout.rails {
    is_packed_from(rail, origins.inputs[r], :inputs, addresses)
      and is_packed_from(rail, origins.outputs[r], :outputs, addresses)
  }
}

pub spec fn has_no_starts(rails: [Rail]) -> Bool {
  every rail in rails { rail.starts.inputs is none and rail.starts.outputs is none }
}

// In each area, a signal comes before those in blocks with higher starts. Where the starts are the
// same, it comes before those on later rails, those further right on its own rail, and its module's
// later channels.
pub proof fn addresses_follow_position(
  addresses: Addresses,
  layout: Layout,
  origins: Origins,
  area: Area,
  first: SignalId,
  first_at: Position,
  second: SignalId,
  second_at: Position,
) {
  require are_complete(addresses, layout), are_in_blocks(addresses, layout, origins)
  require is_signal_at(first, first_at, layout, area)
  require is_signal_at(second, second_at, layout, area)
  require blocks.is_earlier(layout.rails, first_at.rail, second_at.rail, area)
    or (first_at.rail == second_at.rail
      and (first_at.slot, first.channel) < (second_at.slot, second.channel))

  claim addresses.get(first) is some(a) and addresses.get(second) is some(b) and end_bit(a) <= b.bit

  modules = layout.rails[first_at.rail].modules
  more = if first_at.rail == second_at.rail { second_at.slot } else { modules.size }
  prove blocks.is_placed(origins.of_area(area), layout.rails, second_at.rail, area)
  prove layout.rails[first_at.rail].has_signals(area)
  if first_at != second_at {
    rail_only_fills(modules, first_at.slot + 1, more, origins.of_area(area)[first_at.rail], area)
  }
}

spec fn is_signal_at(signal: SignalId, at: Position, layout: Layout, area: Area) -> Bool {
  layout.module_at(at) is some(module)
    and is_signal_of(signal, module)
    and module.part.kind.area == area
}

// Each rail is packed from its origin. The signals are listed by rail and from left to right,
// whatever their addresses. Feeds have none.
pub fn assign(layout: Layout, origins: Origins) -> Addresses {
  proved require origins.suit(layout.rails)

  claim are_apart(result)
  claim are_complete(result, layout)
  claim has_no_strays(result, layout)
  claim are_in_blocks(result, layout, origins)
  claim if has_no_starts(layout.rails) { are_packed_from_zero(result, layout) }

  var areas = Areas {}
  for r, rail in layout.rails {
    (areas.input_bits, areas.output_bits) = (origins.inputs[r], origins.outputs[r])
    for slot, module in rail.modules {
      invariant are_done_before(r, slot, layout.rails, origins, areas.addresses)
      invariant areas.input_bits
        == blocks.packed_end(rail.modules, slot, origins.inputs[r], :inputs)
      invariant areas.output_bits
        == blocks.packed_end(rail.modules, slot, origins.outputs[r], :outputs)

      areas.add_module(module)
    }
  }

  proof blocks_are_apart(areas.addresses, layout, origins)
  proof no_starts_pack_from_zero(areas.addresses, layout, origins)
  areas.addresses
}

// The addresses so far, and where the next module goes in each area.
type Areas { addresses: Addresses = Map(), input_bits: Size = 0, output_bits: Size = 0 }

spec fn Areas.used(self, area: Area) -> Int {
  if area is :outputs { @output_bits } else { @input_bits }
}

fn Areas.add_module(edit self, module: Module) {
  spec kind = module.part.kind
  spec start = blocks.aligned((old self).used(kind.area), kind)
  claim is_addressed(module, @addresses) and starts_at(module, start, @addresses)
  claim @used(kind.area) == start + blocks.bits(kind, module.part.channels)
  claim every area: Area { area == kind.area or @used(area) == (old self).used(area) }
  claim every signal: SignalId {
    is_signal_of(signal, module) or @addresses.get(signal) == (old @addresses).get(signal)
  }

  for channel in 0..module.part.channels {
    invariant @used(kind.area)
      == if channel == 0 { (old self).used(kind.area) } else { start + blocks.bits(kind, channel) }

    @add_signal(SignalId { module: module.id, channel }, module.part.kind)
  }
}

fn Areas.add_signal(edit self, signal: SignalId, kind: Kind) {
  edit used = if kind.area is :outputs { @output_bits } else { @input_bits }
  bits = signal_bits(kind)
  bit = used.round_up(bits)
  used = bit + bits
  @addresses[signal] = Address { kind, bit }
}

// A new signal has no `was`, and one that's been removed has no `now`.
pub data Change { was: Address?, now: Address? }

pub type Changes = Map<SignalId, Change>

// Each change has a signal's true old and new addresses, and they differ.
spec fn are_real(changes: Changes, installed: Addresses, current: Addresses) -> Bool {
  every signal, change in changes {
    change.was == installed.get(signal)
      and change.now == current.get(signal)
      and change.was != change.now
  }
}

// Every signal whose address differs is there, and no other is.
pub spec fn is_exact(changes: Changes, installed: Addresses, current: Addresses) -> Bool {
  are_real(changes, installed, current) and every signal: SignalId {
    installed.get(signal) == current.get(signal) or changes.has(signal)
  }
}

// The changes come in the order of `current`, followed by the signals that were removed.
pub fn compare(installed: Addresses, current: Addresses) -> Changes {
  claim is_exact(result, installed, current)

  var changes = Changes()
  for signal, now in current {
    invariant are_real(changes, installed, current)
    invariant every done, address in current {
      _rest.has(done) or installed.get(done) == address or changes.has(done)
    }

    was: Address? = installed.get(signal)
    if was != now { changes[signal] = Change { was, now } }
  }

  for signal, was in installed {
    invariant are_real(changes, installed, current)
    invariant every done, address in current { installed.get(done) == address or changes.has(done) }
    invariant every done, _ in installed {
      _rest.has(done) or current.has(done) or changes.has(done)
    }

    if not current.has(signal) { changes[signal] = Change { was, now: none } }
  }

  changes
}
