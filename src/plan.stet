// A draft layout beside the installed one, with everything that follows from the two.
import ./addressing { Address, Addresses, Change, Changes, SignalId }
import ./areas { Area }
import ./blocks { Origins }
import ./catalog { Catalog, Feed }
import ./layout { Layout, Module, ModuleId, Position, Rail }
import ./power { FeedRule, Group }
import ./units { Tenths }

// A rail's feeds, and the width that they and its modules take up.
pub data Fitting { groups: List<Group>, width: Tenths }

spec fn is_well_fed(rail: Rail, groups: [Group], feeds: [Feed], rule: FeedRule) -> Bool {
  power.is_placed_by(rule, groups, rail.modules.map(module => module.part.value), feeds)
}

spec fn has_true_width(rail: Rail, fitting: Fitting) -> Bool {
  fitting.width.units
    == rail.modules.sum(module => module.part.width.units)
      + fitting.groups.sum(group => group.feed.width.units)
}

fn fit(rail: Rail, feeds: [Feed], rule: FeedRule) -> Fitting {
  proved require every module in rail.modules { catalog.has_feed_for(feeds, module.part.value) }

  claim is_well_fed(rail, result.groups, feeds, rule) and has_true_width(rail, result)

  parts = rail.modules.map(module => module.part.value)
  groups = power.place_feeds(parts, feeds, rule)
  Fitting { groups, width: parts.sum(part => part.width) + groups.sum(group => group.feed.width) }
}

// A layout with its feeds and addresses worked out. It's never edited, so they can't go stale.
pub type Survey {
  pub readonly layout: Frozen<Layout>,
  pub readonly fittings: List<Fitting>,
  pub readonly addresses: Addresses,
  pub readonly origins: Origins,
  positions: Map<ModuleId, Position>,
}
  claim @fittings.size == @layout.rails.size and every index, rail in @layout.rails {
    is_well_fed(rail, @fittings[index].groups, @layout.catalog.feeds, @layout.feed_rule)
      and has_true_width(rail, @fittings[index])
  }
  claim addressing.are_apart(@addresses) and addressing.are_complete(@addresses, @layout.value)
  claim addressing.has_no_strays(@addresses, @layout.value)
  claim addressing.are_in_blocks(@addresses, @layout.value, @origins)
  claim if addressing.has_no_starts(@layout.rails) {
    addressing.are_packed_from_zero(@addresses, @layout.value)
  }
  claim has_every_position(@positions, @layout.rails)
  claim has_only_modules(@positions, @layout.rails)

spec fn has_every_position(positions: Map<ModuleId, Position>, rails: [Rail]) -> Bool {
  every index, rail in rails {
    every slot, module in rail.modules {
      positions.get(module.id) is some(at) and at.rail == index and at.slot == slot
    }
  }
}

spec fn has_only_modules(positions: Map<ModuleId, Position>, rails: [Rail]) -> Bool {
  every id, _ in positions { layout.has_id(rails, id) }
}

fn find_positions(layout: Layout) -> Map<ModuleId, Position> {
  claim has_every_position(result, layout.rails) and has_only_modules(result, layout.rails)

  var positions = Map<ModuleId, Position>()
  for index, rail in layout.rails {
    invariant has_every_position(positions, layout.rails[..index])

    for slot, module in rail.modules {
      invariant has_every_position(positions, layout.rails[..index])
      invariant every done in 0..slot {
        positions.get(rail.modules[done].id) == Position { rail: index, slot: done }
      }

      positions[module.id] = Position { rail: index, slot }
    }
  }

  positions
}

pub fn Survey.new(take layout: Frozen<Layout>) -> Survey {
  claim identical(result.layout, layout)

  positions = find_positions(layout.value)
  fittings = layout.rails.map(rail => fit(rail, layout.catalog.feeds, layout.feed_rule))
  origins = Origins(layout.rails)
  addresses = addressing.assign(layout.value, origins)
  Survey { layout, fittings, addresses, origins, positions }
}

pub fn Survey.position(self, id: ModuleId) -> Position? { @positions.get(id) }

pub fn Survey.module(self, id: ModuleId) -> read Module? {
  claim (result is not none) == layout.has_id(@layout.rails, id)
  claim every rail in @layout.rails {
    every module in rail.modules {
      if module.id == id { result is some(found) and identical(found, module) }
    }
  }

  @layout.module_at(try @position(id))
}

// Returns none if the rail has no signals in that area.
pub fn Survey.first_address(self, rail: Size, area: Area) -> Address? {
  require rail < @layout.rails.size

  spec row = @layout.rails[rail]
  claim (result is not none) == row.has_signals(area)
  claim if result is some(first) {
    first.kind.area == area
      and first.bit == blocks.rail_begin(row, @origins.of_area(area)[rail], area)
      and every origin: Size {
        blocks.rail_begin(row, origin, area) == blocks.aligned(origin, first.kind)
      }
  }

  modules = @layout.rails[rail].modules
  slot = try modules.find_where(module => module.part.kind.area == area)
  proof blocks.other_area_takes_no_room(modules, slot, @origins.of_area(area)[rail], area)
  @address(modules[slot], 0)
}

pub fn Survey.last_address(self, rail: Size, area: Area) -> Address? {
  require rail < @layout.rails.size

  module = try @layout.rails[rail].modules.last_where(module => module.part.kind.area == area)
  @address(module, module.part.channels - 1)
}

fn Survey.address(self, module: Module, channel: Size) -> Address {
  @addresses.get(SignalId { module: module.id, channel }) else panic("every signal has an address")
}

// Returns how far this rail's contents run past its end, if they do.
pub fn Survey.overhang(self, rail: Size) -> Tenths? {
  require rail < @fittings.size

  claim (result is none) == (@fittings[rail].width <= @layout.rails[rail].length)
  claim if result is some(over) {
    @layout.rails[rail].length.units + over.units == @fittings[rail].width.units
  }

  excess = @fittings[rail].width - @layout.rails[rail].length
  if excess > 0 { excess } else { none }
}

pub fn Survey.overfilled_count(self) -> Int {
  var count = 0
  for rail in 0..@fittings.size {
    if @overhang(rail) is not none { count += 1 }
  }

  count
}

// Until something is installed, `installed` has no modules, and every signal is new.
pub type Plan {
  pub readonly draft: Frozen<Survey>,
  pub readonly installed: Frozen<Survey>,
  pub readonly changes: Frozen<Changes>,
}
  claim addressing.is_exact(@changes.value, @installed.addresses, @draft.addresses)
  // Only the installed version can have its feeds by an earlier rule.
  claim @draft.layout.feed_rule == :least_width

pub fn Plan.new(take draft: Frozen<Layout>, take installed: Frozen<Layout>) -> Plan {
  proved require draft.feed_rule == :least_width

  claim identical(result.draft.layout, draft) and identical(result.installed.layout, installed)

  compared(Frozen.of(Survey(draft)), Frozen.of(Survey(installed)))
}

// A plan with one empty rail.
pub fn Plan.blank(parts: Catalog) -> Plan {
  var draft = Layout.new(parts)
  draft.add_rail(0, "Rail 1", 300)
  Plan(Frozen.of(draft), Frozen.of(Layout.new(parts)))
}

fn compared(take draft: Frozen<Survey>, take installed: Frozen<Survey>) -> Plan {
  proved require draft.layout.feed_rule == :least_width

  changes = Frozen.of(addressing.compare(installed.addresses, draft.addresses))
  Plan { draft, installed, changes }
}

pub fn Plan.with_draft(self, take draft: Layout) -> Plan {
  proved require draft.feed_rule == :least_width

  claim identical(result.draft.layout.value, draft) and identical(result.installed, @installed)

  compared(Frozen.of(Survey(Frozen.of(draft))), @installed)
}

// The plan once the machine has been built as the draft says.
pub fn Plan.as_installed(self) -> Plan {
  claim identical(result.draft, @draft) and identical(result.installed, @draft)

  compared(@draft, @draft)
}

pub fn Plan.has_installed(self) -> Bool { not @installed.addresses.is_empty() }

// A new module can't have the id of one that's still installed, or it would pass for that one.
pub fn Plan.next_id(self) -> ModuleId? {
  claim if result is some(id) {
    not layout.has_id(@draft.layout.rails, id) and not layout.has_id(@installed.layout.rails, id)
  }

  ModuleId.of(max(@draft.layout.highest_id(), @installed.layout.highest_id()) + 1)
}

// Returns the rail and slot of a changed signal's module. A removed one is where it was installed.
pub fn Plan.locate(self, module: ModuleId, change: Change) -> (read Rail, Size) {
  spec rails = if change.now is none { @installed.layout.rails } else { @draft.layout.rails }
  claim every rail in rails {
    every slot, placed in rail.modules {
      if placed.id == module { identical(result.0, rail) and result.1 == slot }
    }
  }

  survey = if change.now is none { @installed } else { @draft }
  at = survey.position(module) else panic("a signal with an address is on a module")
  (survey.layout.rails[at.rail], at.slot)
}

// Says how many signals the readdressing sheet has, as in "8 readdressed, 2 new".
pub fn Plan.summary(self) -> Text {
  if not @has_installed() { return "nothing installed yet" }
  if @changes.is_empty() { return "addresses as installed" }

  added = @changes.count((_, change) => change.was is none)
  removed = @changes.count((_, change) => change.now is none)
  counts = [(@changes.size - added - removed, "readdressed"), (added, "new"), (removed, "removed")]
  counts.filter(((count, _)) => count > 0).map(((count, word)) => "{count} {word}").join(", ")
}
