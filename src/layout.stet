// What the engineer decides: the rails, and the order of the modules on them. Feeds and addresses
// follow from that, so they aren't stored.
import ./areas { Area }
import ./catalog { Catalog, Part }
import ./power { FeedRule }
import ./starts { Starts }
import ./units { Millimeters }

// A module keeps its id wherever it's moved, which is how it's matched with the installed version.
pub type ModuleId = Int where 1 <= it <= 999_999

// `names` has a name for each channel that was given one, counting from 0. Undo keeps a module
// once for each edit, so all of its text is Frozen.
pub data Module {
  id: ModuleId,
  part: Frozen<Part>,
  names: Frozen<Map<Size, Text>> = Frozen.of(Map()),
}

pub fn Module.tag(self) -> Text { "M{@id}" }

pub fn Module.signal_name(self, channel: Size) -> Str { @names.get(channel) else "" }

pub data Rail {
  name: Text,
  length: Millimeters,
  starts: Starts = Starts {},
  modules: List<Module> = [],
}

pub fn Rail.has_signals(self, area: Area) -> Bool {
  @modules.any(module => module.part.kind.area == area)
}

// Both count from 0, and feeds don't take a slot.
pub data Position { rail: Size, slot: Size }

pub type Layout {
  pub readonly catalog: Frozen<Catalog>,
  pub readonly feed_rule: FeedRule,
  pub readonly rails: List<Rail>,
}
  // No module is in two places.
  claim has_distinct_ids(@rails)
  // Each module's part is the one that the catalog lists under its code, so it has a feed, and the
  // code is all that has to be saved.
  claim has_parts_from(@rails, @catalog.value)
  claim every method {
    identical(@catalog, old @catalog) and @feed_rule == old @feed_rule
  }

pub spec fn has_distinct_ids(rails: [Rail]) -> Bool {
  every r1, rail1 in rails {
    every s1, module1 in rail1.modules {
      every r2, rail2 in rails {
        every s2, module2 in rail2.modules { module1.id != module2.id or (r1 == r2 and s1 == s2) }
      }
    }
  }
}

pub spec fn has_parts_from(rails: [Rail], parts: Catalog) -> Bool {
  every rail in rails {
    every module in rail.modules { parts.part(module.part.code) == module.part.value }
  }
}

pub fn Layout.new(take catalog: Catalog, feed_rule: FeedRule = :least_width) -> Layout {
  Layout { catalog: Frozen.of(catalog), feed_rule, rails: [] }
}

pub fn Layout.module_at(self, at: Position) -> read Module? {
  (try @rails.get(at.rail)).modules.get(at.slot)
}

pub spec fn has_id(rails: [Rail], id: Int) -> Bool {
  any rail in rails {
    any module in rail.modules { module.id == id }
  }
}

pub fn Layout.highest_id(self) -> Int {
  claim every rail in @rails {
    every module in rail.modules { module.id <= result }
  }

  @rails.flat_map(rail => rail.modules.map(module => module.id)).max() else 0
}

// `larger` has a module at this position, and is otherwise the same as `smaller`: each rail has its
// name, length and starts, and each other module has its rail, its order, its part and its signals'
// names.
pub spec fn has_one_more(larger: [Rail], smaller: [Rail], at: Position) -> Bool {
  larger.size == smaller.size
    and at.rail < larger.size
    and at.slot < larger[at.rail].modules.size
    and every index, rail in smaller {
      is_same_rail(larger[index], rail) and identical(others(larger, index, at), rail.modules)
    }
}

// The module arrives as it was, and all the others stay on their rails, in their order.
pub spec fn is_move(before: [Rail], from: Position, after: [Rail], to: Position) -> Bool {
  have_same_others(before, from, after, to)
    and identical(after[to.rail].modules[to.slot], before[from.rail].modules[from.slot])
}

// The two are the same, apart from one module of each.
spec fn have_same_others(before: [Rail], from: Position, after: [Rail], to: Position) -> Bool {
  after.size == before.size
    and from.rail < before.size
    and from.slot < before[from.rail].modules.size
    and to.rail < after.size
    and to.slot < after[to.rail].modules.size
    and every index, rail in before {
      is_same_rail(after[index], rail)
        and identical(others(after, index, to), others(before, index, from))
    }
}

pub spec fn is_same_rail(a: Rail, b: Rail) -> Bool {
  a.name == b.name and a.length == b.length and a.starts == b.starts
}

// The modules of one rail, apart from the one at this position.
spec fn others(rails: [Rail], rail: Int, at: Position) -> [Module] {
  if rail == at.rail { rails[rail].modules.without(at.slot) } else { rails[rail].modules }
}

pub type Refusal = unknown_part | id_in_use

pub fn Layout.add_module(edit self, at: Position, id: ModuleId, code: Str) {
  require at.rail < @rails.size and at.slot <= @rails[at.rail].modules.size

  claim succeeds == (@catalog.part(code) is not none and not has_id(old @rails, id))
  claim if fails { identical(self, old self) }
  claim if succeeds {
    has_one_more(@rails, old @rails, at)
      and @module_at(at) is some(added)
      and added.id == id
      and added.part.code == code
      and added.names.is_empty()
  }

  part = @catalog.part(code) else fail Refusal.unknown_part
  if @rails.any(rail => rail.modules.any(module => module.id == id)) { fail Refusal.id_in_use }
  @rails[at.rail].modules.insert(at.slot, Module { id, part: Frozen.of(part) })
}

pub fn Layout.remove_module(edit self, at: Position) {
  require at.rail < @rails.size and at.slot < @rails[at.rail].modules.size

  claim has_one_more(old @rails, @rails, at)

  _ = @rails[at.rail].modules.remove(at.slot)
}

// `to` is where the module ends up.
pub fn Layout.move_module(edit self, from: Position, to: Position) {
  require from.rail < @rails.size and from.slot < @rails[from.rail].modules.size
  require to.rail < @rails.size
    and to.slot <= @rails[to.rail].modules.size - if to.rail == from.rail { 1 } else { 0 }

  claim is_move(old @rails, from, @rails, to)

  module = @rails[from.rail].modules.remove(from.slot)
  @rails[to.rail].modules.insert(to.slot, module)
}

// This signal has the name, and nothing else is different.
pub spec fn is_naming(
  before: [Rail],
  after: [Rail],
  at: Position,
  channel: Size,
  name: Str,
) -> Bool {
  if not have_same_others(before, at, after, at) { return false }
  (was, now) = (before[at.rail].modules[at.slot], after[at.rail].modules[at.slot])
  identical(now, Module { ..was, names: now.names })
    and now.signal_name(channel) == name
    and every other: Size {
      other == channel or now.names.get(other) == was.names.get(other)
    }
}

// An empty name clears it.
pub fn Layout.name_signal(edit self, at: Position, channel: Size, name: Str) {
  require at.rail < @rails.size and at.slot < @rails[at.rail].modules.size

  claim is_naming(old @rails, @rails, at, channel, name)

  @rails[at.rail].modules[at.slot].names.edit_value(names => {
    if name.is_empty() { _ = names.swap_remove(channel) } else { names[channel] = name }
  })
}

pub fn Layout.add_rail(edit self, index: Size, name: Str, length: Millimeters) {
  require index <= @rails.size

  claim identical(@rails, (old @rails)[..index] + [Rail { name, length }] + (old @rails)[index..])

  @rails.insert(index, Rail { name, length })
}

pub fn Layout.edit_rail(edit self, index: Size, name: Str, length: Millimeters) {
  require index < @rails.size

  claim identical(@rails, (old @rails).with_item_at(index, Rail {
    ..(old @rails)[index],
    name,
    length,
  }))

  @rails[index].name = name
  @rails[index].length = length
}

pub fn Layout.set_starts(edit self, index: Size, starts: Starts) {
  require index < @rails.size

  claim identical(@rails, (old @rails).with_item_at(index, Rail { ..(old @rails)[index], starts }))

  @rails[index].starts = starts
}

// Two rails have changed places, with all their modules, and the others are as they were.
pub spec fn is_swap(before: [Rail], after: [Rail], first: Int, second: Int) -> Bool {
  after.size == before.size
    and 0 <= first < before.size
    and 0 <= second < before.size
    and every index, rail in after {
      identical(
        rail,
        before[if index == first { second } else if index == second { first } else { index }],
      )
    }
}

pub fn Layout.swap_rails(edit self, first: Size, second: Size) {
  require first < @rails.size and second < @rails.size

  claim is_swap(old @rails, @rails, first, second)

  @rails.swap(first, second)
}

pub fn Layout.remove_rail(edit self, index: Size) {
  require index < @rails.size and @rails[index].modules.is_empty()

  claim identical(@rails, (old @rails).without(index))

  _ = @rails.remove(index)
}

pub fn Layout.replace_rails(edit self, take rails: List<Rail>) {
  proved require has_distinct_ids(rails) and has_parts_from(rails, @catalog.value)

  claim identical(@rails, rails)

  @rails = rails
}
