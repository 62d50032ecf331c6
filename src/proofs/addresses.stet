// Why addresses that are in blocks never overlap, and are packed from 0.0 if no rail has a start.
part of addressing

// The modules on earlier rails, and those left of this slot, have their addresses.
spec fn are_done_before(
  rail: Int,
  slot: Int,
  rails: [Rail],
  origins: Origins,
  addresses: Addresses,
) -> Bool {
  origins.inputs.size == rails.size
    and origins.outputs.size == rails.size
    and every r, earlier in rails {
      every s, module in earlier.modules {
        if r < rail or (r == rail and s < slot) {
          is_addressed(module, addresses)
            and starts_at(
              module,
              blocks.module_begin(earlier, s, origins.of_area(module.part.kind.area)[r]),
              addresses,
            )
        }
      }
    }
}

// A rail is at least as full at a later slot.
proof fn rail_only_fills(modules: [Module], count: Int, more: Int, origin: Int, area: Area) {
  require 0 <= count <= more <= modules.size
  decreases more

  claim blocks.packed_end(modules, count, origin, area)
    <= blocks.packed_end(modules, more, origin, area)

  if count < more { rail_only_fills(modules, count, more - 1, origin, area) }
}

proof fn blocks_are_apart(addresses: Addresses, layout: Layout, origins: Origins) {
  require are_complete(addresses, layout), has_no_strays(addresses, layout)
  require are_in_blocks(addresses, layout, origins)

  claim are_apart(addresses)

  prove every first, a in addresses {
    every second, b in addresses { first == second or not overlap(a, b) }
  } by {
    two_are_apart(addresses, layout, origins, first, second)
  }
}

spec fn position_of(signal: SignalId, layout: Layout) -> Position? {
  rail =
    try layout.rails.find_where(rail => rail.modules.any(module => is_signal_of(signal, module)))
  slot = try layout.rails[rail].modules.find_where(module => is_signal_of(signal, module))
  Position { rail, slot }
}

// Of two signals in one area, one is in the earlier position.
proof fn two_are_apart(
  addresses: Addresses,
  layout: Layout,
  origins: Origins,
  first: SignalId,
  second: SignalId,
) {
  require are_complete(addresses, layout), has_no_strays(addresses, layout)
  require are_in_blocks(addresses, layout, origins)

  claim if first != second
      and addresses.get(first) is some(a)
      and addresses.get(second) is some(b) {
    not overlap(a, b)
  }

  a = addresses.get(first) else return
  b = addresses.get(second) else return
  area = a.kind.area
  if first == second or b.kind.area != area { return }
  p = position_of(first, layout) else return
  q = position_of(second, layout) else return
  if blocks.is_earlier(layout.rails, p.rail, q.rail, area)
      or (p.rail == q.rail and (p.slot, first.channel) < (q.slot, second.channel)) {
    addresses_follow_position(addresses, layout, origins, area, first, p, second, q)
  } else {
    addresses_follow_position(addresses, layout, origins, area, second, q, first, p)
  }
}

// The two rules are those of blocks.stet and no_starts.stet.
proof fn rules_agree_along_rail(rails: [Rail], rail: Int, slot: Int, area: Area) {
  require 0 <= rail < rails.size, 0 <= slot <= rails[rail].modules.size
  decreases slot

  claim no_starts.used_bits(rails, rail, slot, area)
    == blocks.packed_end(rails[rail].modules, slot, no_starts.used_bits(rails, rail, 0, area), area)

  if slot > 0 { rules_agree_along_rail(rails, rail, slot - 1, area) }
}

proof fn rules_agree_on_origin(origins: [Size], rails: [Rail], rail: Int, area: Area) {
  require has_no_starts(rails), blocks.is_laid_out(origins, rails, area), 0 <= rail < rails.size
  decreases rail

  claim origins[rail] == no_starts.used_bits(rails, rail, 0, area)

  if rail == 0 { return }

  // Both rules begin this rail where the one above ends.
  blocks.continues_the_rail_above(origins, rails, rail, area)
  rules_agree_on_origin(origins, rails, rail - 1, area)
  rules_agree_along_rail(rails, rail - 1, rails[rail - 1].modules.size, area)
}

proof fn no_starts_pack_from_zero(addresses: Addresses, layout: Layout, origins: Origins) {
  require are_in_blocks(addresses, layout, origins)

  claim if has_no_starts(layout.rails) { are_packed_from_zero(addresses, layout) }

  if not has_no_starts(layout.rails) { return }
  prove every r, rail in layout.rails {
    every slot, module in rail.modules {
      starts_at(module, no_starts.first_bit(layout.rails, r, slot, module.part.kind), addresses)
    }
  } by {
    area = module.part.kind.area
    rules_agree_on_origin(origins.of_area(area), layout.rails, r, area)
    rules_agree_along_rail(layout.rails, r, slot, area)
  }
}
