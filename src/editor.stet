// The plan that's being edited, and what the user can do to it. This knows nothing of the screen.
import ./fixing
import ./layout { Layout, Module, Position, Rail }
import ./plan { Plan }
import ./reverting
import ./starts { Starts }
import ./units { Millimeters }

// Just enough to rebuild a plan, so that a long history stays small.
type Version { draft: Frozen<Layout>, installed: Frozen<Layout>, cursor: Position }
  claim is_valid_cursor(@draft.rails, @cursor) and @draft.feed_rule == :least_width

spec fn is_on_module(rails: [Rail], cursor: Position) -> Bool {
  cursor.rail < rails.size and cursor.slot < rails[cursor.rail].modules.size
}

// The cursor is on a module, or at slot 0 of an empty rail. So there's always a rail.
spec fn is_valid_cursor(rails: [Rail], cursor: Position) -> Bool {
  is_on_module(rails, cursor) or (cursor.rail < rails.size and cursor.slot == 0)
}

pub type Editor {
  pub readonly plan: Plan,
  pub readonly cursor: Position,
  // This goes up at each change that should be saved.
  pub readonly revision: Int = 0,
  // While a module is being carried, `plan` shows it at the cursor, and this has how things were.
  before_carry: Version? = none,
  past: List<Version> = [],
  future: List<Version> = [],
}
  claim is_valid_cursor(@plan.draft.layout.rails, @cursor)
  // However far a module has been carried, it's under the cursor and nothing else has changed.
  claim if @before_carry is some(before) {
    layout.is_move(before.draft.rails, before.cursor, @plan.draft.layout.rails, @cursor)
      and identical(before.draft.catalog, @plan.draft.layout.catalog)
      and identical(before.installed, @plan.installed.layout)
  }
  // No change goes unnoticed by the code that saves it.
  claim every pub method {
    @revision > old @revision
      or (@revision == old @revision and identical(@settled(), (old self).settled()))
  }
  claim every pub method {
    @revision > old @revision or (identical(@past, old @past) and identical(@future, old @future))
  }
  claim every pub method except [mark_installed, undo, redo] {
    identical(@plan.installed.layout, old @plan.installed.layout)
  }

// The draft and the installed version, with any carried module back where it was picked up.
spec fn Editor.settled(self) -> (Frozen<Layout>, Frozen<Layout>) {
  (
    if @before_carry is some(before) { before.draft } else { @plan.draft.layout },
    @plan.installed.layout,
  )
}

// Undo would go back to `before`, and there's nothing to redo.
spec fn Editor.is_step_after(self, before: Editor) -> Bool {
  identical(@past, before.past + [before.before_carry else before.version()]) and @future.is_empty()
}

spec fn Editor.is_edit_of(self, before: Editor) -> Bool {
  @is_step_after(before) and identical(@plan.installed, before.plan.installed)
}

pub type Direction = left | right | up | down | start | end

pub fn Editor.new(take plan: Plan) -> Editor {
  require not plan.draft.layout.rails.is_empty()

  claim identical(result.plan, plan)

  Editor { plan, cursor: Position { rail: 0, slot: 0 } }
}

pub fn Editor.rails(self) -> [Rail] { @plan.draft.layout.rails }

pub fn Editor.selected(self) -> read Module? { @plan.draft.layout.module_at(@cursor) }

pub fn Editor.is_carrying(self) -> Bool { @before_carry is not none }

// The plan that should be saved, in which a carried module is still where it was picked up.
pub fn Editor.settled_plan(self) -> Plan {
  claim identical((result.draft.layout, result.installed.layout), @settled())

  if @before_carry is some(before) { Plan(before.draft, before.installed) } else { @plan }
}

// The cursor goes one place that way, or to that end of its rail, unless it can go no further.
spec fn is_step(from: Position, direction: Direction, to: Position, rails: [Rail]) -> Bool {
  is_last = rails.get(to.rail) is some(rail) and to.slot + 1 >= rail.modules.size
  keeps_slot = to.slot == from.slot or (to.slot < from.slot and is_last)
  match direction {
    :left => to.rail == from.rail and to.slot == max(from.slot - 1, 0)
    :right => to.rail == from.rail and (to.slot == from.slot + 1 or (to == from and is_last))
    :start => to.rail == from.rail and to.slot == 0
    :end => to.rail == from.rail and is_last
    :up => to.rail == max(from.rail - 1, 0) and keeps_slot
    :down => to.rail == min(from.rail + 1, rails.size - 1) and keeps_slot
  }
}

// Moves the cursor, along with the module if one is being carried.
pub fn Editor.step(edit self, direction: Direction) {
  claim identical(@settled(), (old self).settled()) and @is_carrying() == (old self).is_carrying()
  claim @revision == old @revision and is_step(old @cursor, direction, @cursor, @rails())

  to = @neighbor(direction)
  if @is_carrying() and to != @cursor {
    var draft = copy @plan.draft.layout.value
    draft.move_module(@cursor, to)
    @plan = @plan.with_draft(draft)
  }

  @cursor = to
}

fn Editor.neighbor(self, direction: Direction) -> Position {
  rail = match direction {
    :up => max(@cursor.rail - 1, 0)
    :down => min(@cursor.rail + 1, @rails().size - 1)
    :left | :right | :start | :end => @cursor.rail
  }

  arrivals = if @is_carrying() and rail != @cursor.rail { 1 } else { 0 }
  last = max(@rails()[rail].modules.size + arrivals - 1, 0)
  slot = match direction {
    :left => max(@cursor.slot - 1, 0)
    :right => min(@cursor.slot + 1, last)
    :start => 0
    :end => last
    :up | :down => min(@cursor.slot, last)
  }

  Position { rail, slot }
}

pub fn Editor.pick_up(edit self) {
  require not @is_carrying() and @selected() is not none

  claim identical(self, Editor { ..old self, before_carry: (old self).version() })

  @before_carry = @version()
}

// The whole journey is one step to undo.
pub fn Editor.put_down(edit self) {
  claim not @is_carrying() and identical(@plan, old @plan)
  claim if old @before_carry is some(before) and before.cursor != @cursor { @is_edit_of(old self) }

  if @before_carry.take() is some(before) and before.cursor != @cursor { @record(before) }
}

// Returns the carried module to where it was, if there is one.
pub fn Editor.put_back(edit self) {
  claim not @is_carrying() and identical(@settled(), (old self).settled())
  claim @revision == old @revision

  if @before_carry.take() is some(before) { @restore(before) }
}

pub table Refusal | message: Str {
  out_of_ids      | "The highest module number is in use."
  rail_in_use     | "Only an empty rail can be removed."
  last_rail       | "A plan needs at least one rail."
  start_too_high  | "Not fixed: a rail's first address is past 9999.7, the highest start."
}

// The new module goes to the right of the cursor. `part` is a position in the catalog.
pub fn Editor.add_module(edit self, part: Size) {
  claim fails == ((old @plan).next_id() is none)
  claim if fails { identical(self, old self) }
  claim if succeeds {
    @is_edit_of(old self)
      and layout.has_one_more(@rails(), (old self).rails(), @cursor)
      and @selected() is some(added)
      and added.part.code == @plan.draft.layout.catalog.parts.get(part)?.code
      and not layout.has_id(@plan.installed.layout.rails, added.id)
  }

  id = @plan.next_id() else fail Refusal.out_of_ids
  at = Position { ..@cursor, slot: if @selected() is none { 0 } else { @cursor.slot + 1 } }
  @change(at, draft => {
    draft.add_module(at, id, draft.catalog.parts[part].code) catch _ {
      panic("the part is listed and the id is new")
    }
  })
}

pub fn Editor.remove_module(edit self) {
  claim @is_edit_of(old self) and layout.has_one_more((old self).rails(), @rails(), old @cursor)

  at = @cursor
  remaining = @rails()[at.rail].modules.size - 1
  @change(
    Position { ..at, slot: max(min(at.slot, remaining - 1), 0) },
    draft => draft.remove_module(at),
  )
}

pub fn Editor.name_signal(edit self, channel: Size, name: Str) {
  claim identical(self, old self) or @is_edit_of(old self)
  claim layout.is_naming((old self).rails(), @rails(), old @cursor, channel, name)

  at = @cursor
  if @rails()[at.rail].modules[at.slot].signal_name(channel) == name { return }
  @change(at, draft => draft.name_signal(at, channel, name))
}

// The new rail goes below the cursor's.
pub fn Editor.add_rail(edit self, name: Str, length: Millimeters, starts: Starts) {
  claim @is_edit_of(old self) and identical(@rails().without(@cursor.rail), (old self).rails())
  claim @cursor.rail == old @cursor.rail + 1
    and @rails()[@cursor.rail] == Rail { name, length, starts }

  index = @cursor.rail + 1
  @change(Position { rail: index, slot: 0 }, draft => {
    draft.add_rail(index, name, length)
    draft.set_starts(index, starts)
  })
}

pub fn Editor.edit_rail(edit self, name: Str, length: Millimeters, starts: Starts) {
  spec rail = (old self).rails()[old @cursor.rail]
  claim identical(self, old self) or @is_edit_of(old self)
  claim identical(
    @rails(),
    (old self).rails().with_item_at(old @cursor.rail, Rail { ..rail, name, length, starts }),
  )

  at = @cursor
  was = @rails()[at.rail]
  if was.name == name and was.length == length and was.starts == starts { return }
  @change(at, draft => {
    draft.edit_rail(at.rail, name, length)
    draft.set_starts(at.rail, starts)
  })
}

// Sets every rail's starts to its first addresses.
pub fn Editor.fix_starts(edit self) {
  claim identical(self, old self) or @is_edit_of(old self)
  claim succeeds == fixing.can_fix(old @plan.draft.value)
  claim if fails { identical(self, old self) }
  claim if succeeds { fixing.is_fixed(old @plan.draft.value, @rails()) }

  // No signal has to be changed in the controller's software because of it.
  claim @plan.draft.addresses == old @plan.draft.addresses

  spec before = @plan.draft
  fixed = fixing.fixed_layout(@plan.draft.value) catch _ { fail Refusal.start_too_high }
  if fixed.rails.map(rail => rail.starts) == @rails().map(rail => rail.starts) { return }
  @change(@cursor, draft => draft = fixed)
  proof fixing.keeps_every_address(before.value, @plan.draft.value)
}

// Swaps the cursor's rail with the one that's this far below it, if there is one.
pub fn Editor.shift_rail(edit self, distance: Int) {
  spec target = old @cursor.rail + distance
  claim if 0 <= target < (old self).rails().size {
    @is_edit_of(old self)
      and layout.is_swap((old self).rails(), @rails(), old @cursor.rail, target)
      and @cursor.rail == target
  } else {
    identical(self, old self)
  }

  (from, to) = (@cursor.rail, @cursor.rail + distance)
  if 0 <= to < @rails().size {
    @change(Position { ..@cursor, rail: to }, draft => draft.swap_rails(from, to))
  }
}

pub fn Editor.remove_rail(edit self) {
  claim succeeds == ((old self).selected() is none and (old self).rails().size > 1)
  claim if fails { identical(self, old self) }
  claim if succeeds {
    @is_edit_of(old self) and identical(@rails(), (old self).rails().without(old @cursor.rail))
  }

  if @selected() is not none { fail Refusal.rail_in_use }
  if @rails().size == 1 { fail Refusal.last_rail }
  index = @cursor.rail
  @change(
    Position { rail: min(index, @rails().size - 2), slot: 0 },
    draft => draft.remove_rail(index),
  )
}

pub fn Editor.mark_installed(edit self) {
  require not @is_carrying()

  claim @is_step_after(old self)
  claim identical(@plan.draft, old @plan.draft) and identical(@plan.installed, @plan.draft)

  @record(@version())
  @plan = @plan.as_installed()
}

// Gives the draft the installed version's rails and modules.
pub fn Editor.revert(edit self) {
  claim succeeds == reverting.can_revert(old @plan)
  claim if fails { identical(self, old self) }
  claim if succeeds {
    @is_edit_of(old self)
      and reverting.is_reverted(old @plan, @rails())
      and @cursor == Position { rail: 0, slot: 0 }
  }

  // The draft never gets figures that have since been corrected, or a part that would keep the
  // saved plan from opening.
  claim layout.has_parts_from(@rails(), old @plan.draft.layout.catalog.value)

  rails = reverting.reverted_rails(@plan)
  @change(Position { rail: 0, slot: 0 }, draft => draft.replace_rails(rails))
}

// Makes one change that can be undone, and leaves the cursor at `cursor`. Only the caller can
// prove that the cursor will be valid, which is quicker when this is inline.
inline fn Editor.change(edit self, cursor: Position, apply: fn(edit Layout)) {
  require not @is_carrying()

  var draft = copy @plan.draft.layout.value
  apply(edit draft)
  @record(@version())
  @plan = @plan.with_draft(draft)
  @cursor = cursor
}

// Both have the same history, and `later` is one step further along it.
spec fn is_one_later(later: Editor, earlier: Editor) -> Bool {
  identical(later.past, earlier.past + [earlier.version()])
    and identical(earlier.future, later.future + [later.version()])
}

// Returns false if there's nothing to undo.
pub fn Editor.undo(edit self) -> Bool {
  require not @is_carrying()

  claim result == not (old @past).is_empty()
  claim if result { is_one_later(old self, self) }

  earlier = @past.pop() else return false
  @future.push(@version())
  @restore(earlier)
  @revision += 1
  true
}

// Returns false if there's nothing to redo.
pub fn Editor.redo(edit self) -> Bool {
  require not @is_carrying()

  claim result == not (old @future).is_empty()
  claim if result { is_one_later(self, old self) }

  later = @future.pop() else return false
  @past.push(@version())
  @restore(later)
  @revision += 1
  true
}

fn Editor.version(self) -> Version {
  claim identical(result.draft, @plan.draft.layout) and result.cursor == @cursor
  claim identical(result.installed, @plan.installed.layout)

  Version { draft: @plan.draft.layout, installed: @plan.installed.layout, cursor: @cursor }
}

fn Editor.restore(edit self, version: Version) {
  proved require not @is_carrying()

  @plan = Plan(version.draft, version.installed)
  @cursor = version.cursor
}

fn Editor.record(edit self, take before: Version) {
  @past.push(before)
  @future.clear()
  @revision += 1
}
