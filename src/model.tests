// Makes generated edits in the editor and in the plain model, and compares every word of
// each sheet.
import ./catalog { Catalog }
import ./editor { Editor }
import ./helpers { at, first_release_file, squeezed, starts_of }
import ./layout { Position }
import ./plain { Item, Machine, Placed, Row, fraction }
import ./plan { Plan }
import ./plan_file
import ./sheets { Sheet }
import ./starts { Starts }
import ./units { Tenths }

// The model reads the made-up catalog for itself. Only its descriptions are in quotes.
fn made_up_items() -> List<Item> {
  catalog.made_up_csv.lines()[1..].map(line => {
    [code, description, rest] = line.split('"').list() else panic("it has a description")
    [_, kind, channels, width, voltage, current] =
      rest.split(',').list() else panic("it has every column")
    Item {
      code: code.trim_suffix(","),
      description,
      kind,
      channels: if kind == "feed" { 0 } else { number(channels) },
      width: if width.has('.') { number(width.replace(".", "")) } else { number(width) * 10 },
      voltage,
      milliamps: number(current),
    }
  })
}

fn number(digits: Str) -> Int { digits.to_int() else panic("it's a number") }

fn lines_of(sheet: Sheet, plan: Plan) -> List<Text> {
  sheet.render(plan).lines().map(line => squeezed(line))
}

// There are few of each figure, so that voltages match, feeds tie and loads equal ratings.
const kinds: List<Text> = ["DI", "AI", "DO", "AO", "feed"]
const channel_counts = [1, 3, 8, 2, 17]
const widths = [60, 125, 1, 1_000_000]
const voltages: List<Text> = ["24VDC", "24VAC", "24VDC", "3.3VDC"]
const currents = [500, 1000, 250, 2000, 1, 0, 1_000_000]
const lengths = [3000, 120, 245, 1, 1_000_000]
const signal_names: List<Text> = ["Start", "", "Tür \"zu\""]

// These are bits. Most are close together, so that blocks tie, touch and run into each other.
const start_bits: List<Int?> = [none, none, 0, 1, 8, 12, 16, 17, 32, 48, 80, 79_984, 79_999]

fn pick<T: Copy>(choices: [T], choice: u8) -> T { choices[choice % choices.size] }

data Figures { kind: u8, channels: u8, width: u8, voltage: u8, current: u8 }

fn Figures.item(self, code: Str) -> Item {
  Item {
    code,
    description: "{code}, mark {@width}",
    kind: pick(kinds, @kind),
    channels: pick(channel_counts, @channels),
    width: pick(widths, @width),
    voltage: pick(voltages, @voltage),
    milliamps: pick(currents, @current),
  }
}

// A part of each kind, three feeds, and one more for any part that those can't supply.
fn own_items(rows: [Figures; 7]) -> List<Item> {
  var own = Machine { catalog: [] }
  for index, figures in rows {
    own.catalog.push(Item { ..figures.item("X{index}"), kind: kinds[min(index, 4)] })
  }

  for part in own.parts() {
    if own.feeds_for([part]).is_empty() {
      own.catalog.insert(0, Item { ..part, code: "F{part.code}", kind: "feed" })
    }
  }

  own.catalog
}

fn read_catalog(items: [Item]) -> Catalog {
  var text = "code,description,kind,channels,width_mm,voltage,current_ma\n"
  for item in items {
    channels: Text = if item.kind == "feed" { "" } else { "{item.channels}" }
    text.add("{item.code},\"{item.description}\",{item.kind},{channels},")
    text.add("{fraction(item.width, 1)},{item.voltage},{item.milliamps}\n")
  }

  Catalog.read(text)
}

data Spot { rail: u8, slot: u8 }

type Step =
  | add(Spot, part: u8)
  | remove(Spot)
  | carry(from: Spot, to: Spot, is_put_back: Bool)
  | name(Spot, channel: u8, name: u8)
  | add_rail(below: u8, length: u8)
  | edit_rail(rail: u8, length: u8)
  | set_starts(rail: u8, inputs: u8, outputs: u8)
  | fix_starts
  | shift_rail(rail: u8, is_up: Bool)
  | remove_rail(rail: u8)
  | install
  | revert
  | undo
  | redo
  | revise_catalog(row: u8, Figures)
  | delist(row: u8)

data Version { draft: Machine, installed: Machine }

// The editor beside the model. `rail_number` is the last one that was used in a rail's name.
type Pair {
  editor: Editor,
  draft: Machine,
  installed: Machine,
  past: List<Version> = [],
  future: List<Version> = [],
  rail_number: Int = 1,
}

// Starts with two rails of modules and an empty one.
fn Pair.new(items: [Item]) -> Pair {
  var pair = Pair {
    editor: Editor(Plan.blank(read_catalog(items))),
    draft: Machine { catalog: items, rails: [Row { name: "Rail 1", length: 3000 }] },
    installed: Machine { catalog: items },
  }

  for _ in 0..2 { pair.run(:add_rail(0, 0)) }
  for slot, part in [u8(0), 5, 5, 6] { pair.run(:add(Spot { rail: 0, slot: u8(slot) }, part)) }
  for slot, part in [u8(3), 4, 8] { pair.run(:add(Spot { rail: 1, slot: u8(slot) }, part)) }
  pair
}

fn Pair.run(edit self, step: Step) {
  match step {
    :add(spot, part) => @add(@select(spot), part % @draft.parts().size)
    :remove(spot) => if @select_module(spot) is some(from) {
      @editor.remove_module()
      @record()
      _ = @draft.rails[from.rail].modules.remove(from.slot)
    }
    :carry(spot, to, is_put_back) => if @select_module(spot) is some(from) {
      @carry(from, to, is_put_back)
    }
    :name(spot, channel, name) => if @select_module(spot) is some(on) {
      @name(on, channel, pick(signal_names, name))
    }
    :add_rail(below, length) => @add_rail(@select_rail(below), pick(lengths, length))
    :edit_rail(rail, length) => @edit_rail(@select_rail(rail), pick(lengths, length))
    :set_starts(rail, inputs, outputs) => {
      @set_starts(@select_rail(rail), pick(start_bits, inputs), pick(start_bits, outputs))
    }
    :fix_starts => @fix_starts()
    :shift_rail(rail, is_up) => @shift_rail(@select_rail(rail), if is_up { -1 } else { 1 })
    :remove_rail(rail) => @remove_rail(@select_rail(rail))
    :install => {
      @editor.mark_installed()
      @record()
      @installed = @draft
    }
    :revert => @revert()
    :undo => {
      expect @editor.undo() == not @past.is_empty()
      if @past.pop() is some(earlier) { @future.push(@exchange(earlier)) }
    }
    :redo => {
      expect @editor.redo() == not @future.is_empty()
      if @future.pop() is some(later) { @past.push(@exchange(later)) }
    }
    :revise_catalog(row, figures) => {
      code = pick(@draft.catalog, row).code
      @reopen(@draft.catalog.map(item => if item.code == code { figures.item(code) } else { item }))
    }
    :delist(row) => @reopen(@draft.catalog.filter(item => item != pick(@draft.catalog, row)))
  }

  @compare()
}

fn Pair.compare(self) {
  expect lines_of(:parts, @editor.plan) == plain.parts_list(@installed, @draft)
  expect lines_of(:readdressing, @editor.plan) == plain.readdressing_sheet(@installed, @draft)
  expect lines_of(:addresses, @editor.plan) == plain.address_map(@draft)
  expect @editor.rails().map(rail => rail.starts)
    == @draft.rails.map(row => starts_of(typed(row.starts.get("I")), typed(row.starts.get("Q"))))
}

fn Pair.record(edit self) {
  @past.push(Version { draft: @draft, installed: @installed })
  @future.clear()
}

// Puts the model at this version, and returns the one that it was at.
fn Pair.exchange(edit self, version: Version) -> Version {
  Version {
    draft: replace(edit @draft, version.draft),
    installed: replace(edit @installed, version.installed),
  }
}

fn Pair.walk_to(edit self, to: Position) {
  for _ in @draft.rails { @editor.step(:up) }
  for _ in 0..to.rail { @editor.step(:down) }
  @editor.step(:start)
  for _ in 0..to.slot { @editor.step(:right) }
  expect @editor.cursor == to
}

fn Pair.select(edit self, spot: Spot) -> Position {
  rail = spot.rail % @draft.rails.size
  to = at(rail, spot.slot % max(@draft.rails[rail].modules.size, 1))
  @walk_to(to)
  to
}

fn Pair.select_rail(edit self, rail: u8) -> Size { @select(Spot { rail, slot: 0 }).rail }

// Returns none if the rail is empty.
fn Pair.select_module(edit self, spot: Spot) -> Position? {
  to = @select(spot)
  if @draft.rails[to.rail].modules.is_empty() { none } else { to }
}

fn Pair.add(edit self, after: Position, part: Size) {
  @editor.add_module(part)
  @record()
  highest = (@draft.modules() + @installed.modules()).map(placed => placed.id).max() else 0
  placed = Placed { id: highest + 1, code: @draft.parts()[part].code }
  edit modules = @draft.rails[after.rail].modules
  modules.insert(min(after.slot + 1, modules.size), placed)
}

fn Pair.carry(edit self, from: Position, spot: Spot, is_put_back: Bool) {
  var moved = copy @draft
  placed = moved.rails[from.rail].modules.remove(from.slot)
  rail = spot.rail % moved.rails.size
  to = at(rail, spot.slot % (moved.rails[rail].modules.size + 1))
  moved.rails[to.rail].modules.insert(to.slot, placed)

  @editor.pick_up()
  @walk_to(to)
  if is_put_back { return @editor.put_back() }
  @editor.put_down()
  if to != from { @record() }
  @draft = moved
}

fn Pair.name(edit self, on: Position, choice: u8, name: Str) {
  placed = @draft.rails[on.rail].modules[on.slot]
  channel = choice % @draft.item(placed.code).channels
  @editor.name_signal(channel, name)
  if (placed.names.get(channel + 1) else "") != name { @record() }
  @draft.rails[on.rail].modules[on.slot].names[channel + 1] = name
}

fn Pair.new_rail_name(edit self) -> Text {
  @rail_number += 1
  "Rail {@rail_number}"
}

fn Pair.add_rail(edit self, below: Size, length: Int) {
  name = @new_rail_name()
  @editor.add_rail(name, Tenths.units(length), Starts {})
  @record()
  @draft.rails.insert(below + 1, Row { name, length })
}

fn Pair.edit_rail(edit self, rail: Size, length: Int) {
  name = @new_rail_name()
  @editor.edit_rail(name, Tenths.units(length), @editor.rails()[rail].starts)
  @record()
  @draft.rails[rail] = Row { ..@draft.rails[rail], name, length }
}

fn typed(start: Int?) -> Text { start.map(bit => "{bit / 8}.{bit % 8}") else "" }

fn Pair.set_starts(edit self, rail: Size, inputs: Int?, outputs: Int?) {
  var row = Row { ..@draft.rails[rail], starts: Map() }
  @editor.edit_rail(row.name, Tenths.units(row.length), starts_of(typed(inputs), typed(outputs)))
  if inputs is some(bit) { row.starts["I"] = bit }
  if outputs is some(bit) { row.starts["Q"] = bit }
  if row != @draft.rails[rail] { @record() }
  @draft.rails[rail] = row
}

fn Pair.fix_starts(edit self) {
  before = copy @editor.plan.draft.addresses
  if @draft.fixed() is some(fixed) {
    @editor.fix_starts()
    if fixed != @draft { @record() }
    @draft = fixed
    expect not Sheet.parts.render(@editor.plan).contains("pushed")
  } else {
    expect @editor.fix_starts() fails :start_too_high
  }

  expect @editor.plan.draft.addresses == before
}

fn Pair.shift_rail(edit self, rail: Size, distance: Int) {
  @editor.shift_rail(distance)
  if not 0 <= rail + distance < @draft.rails.size { return }
  @record()
  shifted = @draft.rails.remove(rail)
  @draft.rails.insert(rail + distance, shifted)
}

fn Pair.remove_rail(edit self, rail: Size) {
  if not @draft.rails[rail].modules.is_empty() {
    expect @editor.remove_rail() fails :rail_in_use
  } else if @draft.rails.size == 1 {
    expect @editor.remove_rail() fails :last_rail
  } else {
    @editor.remove_rail()
    @record()
    _ = @draft.rails.remove(rail)
  }
}

fn Pair.revert(edit self) {
  reverted = @draft.reverted(@installed) else {
    expect @editor.revert() fails _
    return
  }

  @editor.revert()
  @record()
  @draft = reverted
  expect @editor.cursor == at(0, 0)

  // The sheets only have the names of signals that have changed, and now there may be none.
  modules = @editor.rails().flat_map(rail => rail.modules)
  for index, placed in @draft.modules() {
    for channel in 0..@draft.item(placed.code).channels {
      expect modules[index].signal_name(channel) == (placed.names.get(channel + 1) else "")
    }
  }
}

// Saves the plan, and opens it with this catalog. If that's refused, the session goes on as it was.
fn Pair.reopen(edit self, items: [Item]) {
  revised = Machine { ..@draft, catalog: items }
  parts = revised.parts()
  is_usable = not parts.is_empty()
    and parts.all(part => not revised.feeds_for([part]).is_empty())
    and revised.modules().all(placed => parts.any(part => part.code == placed.code))
  opened = plan_file.decode(plan_file.encode(@editor.plan), read_catalog(items)) catch _ {
    expect not is_usable
    return
  }

  expect is_usable
  self = Pair {
    editor: Editor(opened),
    draft: revised,
    installed: @installed,
    rail_number: @rail_number,
  }
}

// Goes on as if the first release had marked and saved what's installed now.
fn Pair.backdate(edit self) {
  opened = plan_file.decode(first_release_file(@editor.plan), read_catalog(@draft.catalog))
  self = Pair {
    editor: Editor(opened),
    draft: @draft,
    installed: Machine { ..@installed, has_old_feeds: true },
    rail_number: @rail_number,
  }

  @compare()
}

type Steps = List<Step> where it.size <= 40

test "the sheets agree with the model after any edits" (steps: Steps) {
  set_time_limit(120s)
  var pair = Pair(made_up_items())
  pair.run(:install)
  for step in steps { pair.run(step) }
}

test "the sheets agree with the model for her own catalog too" (rows: [Figures; 7], steps: Steps) {
  set_time_limit(120s)
  var pair = Pair(own_items(rows))
  pair.run(:install)
  for step in steps { pair.run(step) }
}

data Section { inputs: u8, outputs: u8, parts: Parts }
type Parts = List<u8> where it.size <= 3
type Sections = List<Section> where it.size <= 6
type FewSteps = List<Step> where it.size <= 8

test "the sheets agree with the model for many rails with starts" (
  sections: Sections,
  steps: FewSteps,
) {
  set_time_limit(120s)
  var pair = Pair(made_up_items())
  for section in sections {
    pair.add_rail(pair.select_rail(0), 3000)
    for part in section.parts { pair.add(pair.editor.cursor, part % pair.draft.parts().size) }
    pair.run(:set_starts(1, section.inputs, section.outputs))
  }

  pair.run(:install)
  for step in steps + [:fix_starts, :undo] { pair.run(step) }
}

test "going back agrees with the model, whatever was edited before and after the mark" (
  before: FewSteps,
  after: FewSteps,
) {
  set_time_limit(120s)
  var pair = Pair(made_up_items())
  for step in before + [:install] + after + [:revert, :revert, :undo, :redo] { pair.run(step) }
}

// All of these have one voltage, and a feed supplies a few modules, so a rail has many placements.
fn crowded_items(feeds: [Figures; 3]) -> List<Item> {
  base = Item { ..feeds[0].item("P"), kind: "DI", channels: 1, width: 60, voltage: "24VDC" }
  var items = List.filled_by(5, draw => Item { ..base, code: "P{draw}", milliamps: draw })
  for index, figures in feeds {
    items.push(Item {
      ..base,
      code: "F{index}",
      kind: "feed",
      width: 10 * (1 + figures.width % 4),
      milliamps: 4 * index + figures.current % 5,
    })
  }

  items
}

type Draws = List<u8> where it.size <= 16

test "a rail with many placements gets the model's" (feeds: [Figures; 3], draws: Draws) {
  set_time_limit(120s)
  var pair = Pair(crowded_items(feeds))
  for draw in draws { pair.run(:add(Spot { rail: 1, slot: 0 }, draw)) }
}

test "an installed version keeps its feeds, whichever release marked it" (
  feeds: [Figures; 3],
  draws: Draws,
  is_old: Bool,
  steps: Steps,
) {
  set_time_limit(120s)
  var pair = Pair(crowded_items(feeds))
  for draw in draws { pair.add(pair.select(Spot { rail: 1, slot: 0 }), draw % 5) }
  pair.run(:install)
  if is_old { pair.backdate() }
  for step in steps { pair.run(step) }
}
