// What the engineer decides: the rails, and the order of the modules on them. Feeds and addresses
// follow from that, so they aren't stored.
import ./catalog { Catalog, Part }
import ./units { Millimeters }

// A module keeps its id wherever it's moved, which is how it's matched with the installed version.
pub type ModuleId = Int where 1 <= it <= 999_999

// `names` has a name for each channel that was given one, counting from 0.
pub data Module { id: ModuleId, part: Frozen<Part>, names: Map<Size, Text> = Map() }

pub fn Module.tag(self) -> Text { "M{@id}" }

pub fn Module.signal_name(self, channel: Size) -> Str { @names.get(channel) else "" }

pub data Rail { name: Text, length: Millimeters, modules: List<Module> = [] }

// Both count from 0, and feeds don't take a slot.
pub data Position { rail: Size, slot: Size }

pub type Layout { pub readonly catalog: Frozen<Catalog>, pub readonly rails: List<Rail> }
  // No module is in two places.
  claim has_distinct_ids(@rails)

pub spec fn has_distinct_ids(rails: [Rail]) -> Bool {
  every r1, rail1 in rails {
    every s1, module1 in rail1.modules {
      every r2, rail2 in rails {
        every s2, module2 in rail2.modules { module1.id != module2.id or (r1 == r2 and s1 == s2) }
      }
    }
  }
}

pub fn Layout.new(take catalog: Catalog) -> Layout {
  Layout { catalog: Frozen.of(catalog), rails: [] }
}

pub fn Layout.module_at(self, at: Position) -> read Module? {
  (try @rails.get(at.rail)).modules.get(at.slot)
}

pub fn Layout.highest_id(self) -> Int {
  @rails.flat_map(rail => rail.modules.map(module => module.id)).max() else 0
}

pub type Refusal = unknown_part | id_in_use

pub fn Layout.add_module(edit self, at: Position, id: ModuleId, code: Str) {
  require at.rail < @rails.size and at.slot <= @rails[at.rail].modules.size

  part = @catalog.part(code) else fail Refusal.unknown_part
  if @rails.any(rail => rail.modules.any(module => module.id == id)) { fail Refusal.id_in_use }
  @rails[at.rail].modules.insert(at.slot, Module { id, part: Frozen.of(part) })
}

pub fn Layout.remove_module(edit self, at: Position) {
  require at.rail < @rails.size and at.slot < @rails[at.rail].modules.size

  _ = @rails[at.rail].modules.remove(at.slot)
}

// The modules of one rail, apart from the one at this position.
spec fn others(rails: [Rail], rail: Int, moved: Position) -> [Module] {
  if rail == moved.rail { rails[rail].modules.without(moved.slot) } else { rails[rail].modules }
}

// `to` is where the module ends up.
pub fn Layout.move_module(edit self, from: Position, to: Position) {
  require from.rail < @rails.size and from.slot < @rails[from.rail].modules.size
  require to.rail < @rails.size
    and to.slot <= @rails[to.rail].modules.size - if to.rail == from.rail { 1 } else { 0 }

  // The module arrives as it was, and all the others stay on their rails, in their order.
  claim @rails.size == old @rails.size
  claim identical(@rails[to.rail].modules[to.slot], (old @rails)[from.rail].modules[from.slot])
  claim every rail in 0..@rails.size {
    identical(others(@rails, rail, to), others(old @rails, rail, from))
  }

  module = @rails[from.rail].modules.remove(from.slot)
  @rails[to.rail].modules.insert(to.slot, module)
}

// An empty name clears it.
pub fn Layout.name_signal(edit self, at: Position, channel: Size, name: Str) {
  require at.rail < @rails.size and at.slot < @rails[at.rail].modules.size

  edit names = @rails[at.rail].modules[at.slot].names
  if name.is_empty() { _ = names.swap_remove(channel) } else { names[channel] = name }
}

pub fn Layout.add_rail(edit self, index: Size, name: Str, length: Millimeters) {
  require index <= @rails.size

  @rails.insert(index, Rail { name, length })
}

pub fn Layout.edit_rail(edit self, index: Size, name: Str, length: Millimeters) {
  require index < @rails.size

  @rails[index].name = name
  @rails[index].length = length
}

pub fn Layout.swap_rails(edit self, first: Size, second: Size) {
  require first < @rails.size and second < @rails.size

  @rails.swap(first, second)
}

pub fn Layout.remove_rail(edit self, index: Size) {
  require index < @rails.size and @rails[index].modules.is_empty()

  _ = @rails.remove(index)
}
