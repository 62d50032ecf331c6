// Gives each signal an address, and finds the ones that differ between two versions.
import ./catalog { Kind }
import ./layout { Layout, Module, ModuleId }

const word_bits = 16

pub data SignalId { module: ModuleId, channel: Size }

// `bit` counts from the start of the input area or the output area. Digital and analog signals
// share an area, so IW2 covers I2.0 to I3.7.
pub data Address { kind: Kind, bit: Size } where not kind.is_analog or bit % word_bits == 0

pub type Addresses = Map<SignalId, Address>

pub fn Address.label(self) -> Text {
  area = if @kind.is_output { "Q" } else { "I" }
  if @kind.is_analog { "{area}W{@bit / 8}" } else { "{area}{@bit / 8}.{@bit % 8}" }
}

pub fn label_or(address: Address?, otherwise: Str) -> Text {
  if address is some(known) { known.label() } else { otherwise }
}

spec fn end_bit(address: Address) -> Int {
  address.bit + if address.kind.is_analog { 16 } else { 1 }
}

spec fn overlap(a: Address, b: Address) -> Bool {
  a.kind.is_output == b.kind.is_output and a.bit < end_bit(b) and b.bit < end_bit(a)
}

pub spec fn are_apart(addresses: Addresses) -> Bool {
  every first, a in addresses {
    every second, b in addresses { first == second or not overlap(a, b) }
  }
}

// Each channel has an address of the module's kind.
spec fn is_addressed(module: Module, addresses: Addresses) -> Bool {
  every channel in 0..module.part.channels {
    addresses.get(SignalId { module: module.id, channel }) is some(address)
      and address.kind == module.part.kind
  }
}

pub spec fn are_complete(addresses: Addresses, layout: Layout) -> Bool {
  every rail in layout.rails {
    every module in rail.modules { is_addressed(module, addresses) }
  }
}

spec fn is_signal_of(signal: SignalId, module: Module) -> Bool {
  signal.module == module.id and signal.channel < module.part.channels
}

// Only the channels of the layout's modules have addresses.
pub spec fn has_no_strays(addresses: Addresses, layout: Layout) -> Bool {
  every signal, _ in addresses {
    any rail in layout.rails {
      any module in rail.modules { is_signal_of(signal, module) }
    }
  }
}

// Addresses follow the rails in order, each from left to right. Feeds have none.
pub fn assign(layout: Layout) -> Addresses {
  claim are_apart(result)
  claim are_complete(result, layout)
  claim has_no_strays(result, layout)

  var areas = Areas {}
  for r, rail in layout.rails {
    for slot, module in rail.modules {
      invariant every done in layout.rails[..r] {
        every earlier in done.modules { is_addressed(earlier, areas.addresses) }
      }

      invariant every earlier in rail.modules[..slot] { is_addressed(earlier, areas.addresses) }
      invariant has_no_strays(areas.addresses, layout)

      areas.add_module(module)
    }
  }

  areas.addresses
}

// The two areas, as they fill up.
type Areas { addresses: Addresses = Map(), input_bits: Size = 0, output_bits: Size = 0 }
  claim are_apart(@addresses)
  claim every _, address in @addresses {
    end_bit(address) <= if address.kind.is_output { @output_bits } else { @input_bits }
  }

fn Areas.add_module(edit self, module: Module) {
  claim is_addressed(module, @addresses)
  claim every signal: SignalId {
    is_signal_of(signal, module) or @addresses.get(signal) == (old @addresses).get(signal)
  }

  for channel in 0..module.part.channels {
    @add_signal(SignalId { module: module.id, channel }, module.part.kind)
  }
}

fn Areas.add_signal(edit self, signal: SignalId, kind: Kind) {
  edit used = if kind.is_output { @output_bits } else { @input_bits }
  bits = if kind.is_analog { word_bits } else { 1 }
  bit = used.round_up(bits)
  used = bit + bits
  @addresses[signal] = Address { kind, bit }
}

// A new signal has no `was`, and one that's been removed has no `now`.
pub data Change { was: Address?, now: Address? }

pub type Changes = Map<SignalId, Change>

// Each change has a signal's true old and new addresses, and they differ.
spec fn are_real(changes: Changes, installed: Addresses, current: Addresses) -> Bool {
  every signal, change in changes {
    change.was == installed.get(signal)
      and change.now == current.get(signal)
      and change.was != change.now
  }
}

// Every signal whose address differs is there, and no other is.
pub spec fn is_exact(changes: Changes, installed: Addresses, current: Addresses) -> Bool {
  are_real(changes, installed, current) and every signal: SignalId {
    installed.get(signal) == current.get(signal) or changes.has(signal)
  }
}

// The changes come in the order of `current`, followed by the signals that were removed.
pub fn compare(installed: Addresses, current: Addresses) -> Changes {
  claim is_exact(result, installed, current)

  var changes = Changes()
  for signal, now in current {
    invariant are_real(changes, installed, current)
    invariant every done, address in current {
      _rest.has(done) or installed.get(done) == address or changes.has(done)
    }

    was: Address? = installed.get(signal)
    if was != now { changes[signal] = Change { was, now } }
  }

  for signal, was in installed {
    invariant are_real(changes, installed, current)
    invariant every done, address in current { installed.get(done) == address or changes.has(done) }
    invariant every done, _ in installed {
      _rest.has(done) or current.has(done) or changes.has(done)
    }

    if not current.has(signal) { changes[signal] = Change { was, now: none } }
  }

  changes
}
