// Why fixing the starts changes no address: each rail with signals becomes a block that starts
// where it already was, and those blocks don't run into each other.
part of fixing

pub proof fn keeps_every_address(before: Survey, after: Survey) {
  require is_fixed(before, after.layout.rails)

  claim after.addresses == before.addresses

  prove every r, rail in before.layout.rails {
    every module in rail.modules {
      every channel in 0..module.part.channels {
        after.addresses.get(SignalId { module: module.id, channel }) is some(address)
          and before.addresses.get(SignalId { module: module.id, channel }) == address
      }
    }
  } by {
    keeps_rail(before, after, r, module.part.kind.area)
  }

  prove every signal, address in before.addresses { after.addresses.get(signal) == address }
  prove every signal, address in after.addresses { before.addresses.get(signal) == address }
}

proof fn keeps_rail(before: Survey, after: Survey, rail: Int, area: Area) {
  require is_fixed(before, after.layout.rails), 0 <= rail < before.layout.rails.size
  require before.layout.rails[rail].has_signals(area)

  claim addressing.is_packed_from(
    before.layout.rails[rail],
    before.origins.of_area(area)[rail],
    area,
    after.addresses,
  )

  (was, now) = (before.origins.of_area(area), after.origins.of_area(area))
  stays_put(before.layout.rails, was, after.layout.rails, now, rail, area)
  addressing.first_settles_the_rest(
    before.layout.rails[rail],
    now[rail],
    was[rail],
    area,
    after.addresses,
  )
}

// The rails ahead of this one stay put too, so none of them pushes it.
proof fn stays_put(rails: [Rail], was: [Size], fixed: [Rail], now: [Size], rail: Int, area: Area) {
  require blocks.is_laid_out(was, rails, area), blocks.is_laid_out(now, fixed, area)
  require fixed.size == rails.size, 0 <= rail < rails.size, rails[rail].has_signals(area)
  require every r in 0..rails.size {
    identical(fixed[r].modules, rails[r].modules)
      and is_fixed_start(fixed[r].starts.of_area(area), rails[r], was[r], area)
  }

  decreases blocks.rail_begin(rails[rail], was[rail], area)

  spec begin = blocks.rail_begin(rails[rail], was[rail], area)
  claim now[rail] == begin

  prove blocks.block_start(fixed, rail, area) == begin
  prove every a in 0..rails.size {
    if blocks.is_ahead(fixed, a, rail, area) { blocks.rail_end(fixed[a], now[a], area) <= begin }
  } by {
    // Rail `a`'s block now starts at what was its first address.
    prove blocks.block_start(fixed, a, area) == blocks.rail_begin(rails[a], was[a], area)
    takes_room(rails[rail], rails[rail].modules.size, was[rail], area)
    prove blocks.is_placed(was, rails, a, area) and blocks.is_placed(was, rails, rail, area)

    // So it was already ahead of this rail.
    prove blocks.is_ahead(rails, a, rail, area)
    stays_put(rails, was, fixed, now, a, area)
    blocks.same_begin_same_end(rails[a], rails[a].modules.size, was[a], now[a], area)
  }
}

proof fn takes_room(rail: Rail, count: Int, origin: Int, area: Area) {
  require 0 <= count <= rail.modules.size
  require any slot in 0..count { rail.modules[slot].part.kind.area == area }
  decreases count

  claim blocks.rail_begin(rail, origin, area) < blocks.packed_end(rail.modules, count, origin, area)

  if any slot in 0..count - 1 { rail.modules[slot].part.kind.area == area } {
    takes_room(rail, count - 1, origin, area)
  }
}
