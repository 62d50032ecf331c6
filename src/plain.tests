// A slow, plain model of the rules, which says what each sheet should have. It imports none of the
// program, so that the two can't share a mistake. Its lines have one space between their words.

// A row of the catalog. `kind` and `voltage` are as the file has them, and lengths are in tenths.
pub data Item {
  code: Text,
  description: Text,
  kind: Text,
  channels: Int,
  width: Int,
  voltage: Text,
  milliamps: Int,
}

// Channels count from 1 here, as they do on the sheets.
pub data Placed { id: Int, code: Text, names: Map<Int, Text> = Map() }

// `starts` has a number of bits under "I" or "Q", unless that start is blank.
pub data Row { name: Text, length: Int, starts: Map<Text, Int> = Map(), modules: List<Placed> = [] }

// A machine that was installed with the first release has the feeds that it chose.
pub data Machine { catalog: List<Item>, rails: List<Row> = [], has_old_feeds: Bool = false }

pub fn Machine.item(self, code: Str) -> Item {
  @catalog.first_where(item => item.code == code) else panic("it's in the catalog")
}

pub fn Machine.parts(self) -> List<Item> { @catalog.filter(item => item.kind != "feed") }

fn Machine.feeds(self) -> List<Item> { @catalog.filter(item => item.kind == "feed") }

pub fn Machine.modules(self) -> List<Placed> { @rails.flat_map(rail => rail.modules) }

// Writes a number of tenths or of thousandths, with no zeros at the end.
pub fn fraction(number: Int, places: Size) -> Text {
  digits = number.zero_pad(places + 1)
  var text = "{digits[..digits.size - places]}.{digits[digits.size - places..]}"
  while text.ends_with("0") { _ = text.pop() }
  text.trim_suffix(".")
}

// The feeds that could supply all of these modules.
pub fn Machine.feeds_for(self, run: [Item]) -> List<Item> {
  @feeds().filter(feed => {
    run.all(item => item.voltage == feed.voltage)
      and run.sum(item => item.milliamps) <= feed.milliamps
  })
}

fn Machine.smallest_feed(self, run: [Item]) -> Item? {
  @feeds_for(run).sorted_by(feed => (feed.width, feed.milliamps)).first()
}

// `sizes` says how many modules each feed supplies, and `width` is that of the feeds.
data Placement { sizes: List<Int> = [], width: Int = 0 }

// Tries every place where the last feed could go.
fn Machine.best_placement(self, items: [Item]) -> Placement {
  var best: List<Placement> = [Placement {}]
  for end in 1..=items.size {
    var tried = List<Placement>()
    for start in 0..end {
      feed = @smallest_feed(items[start..end]) else continue
      tried.push(Placement {
        sizes: best[start].sizes + [end - start],
        width: best[start].width + feed.width,
      })
    }

    tried.sort_by(
      placement => (placement.sizes.size, placement.width, placement.sizes.map(size => -size))
    )
    best.push(tried[0])
  }

  best[items.size]
}

// Going from the left, each feed takes as many modules as any feed could.
fn Machine.old_sizes(self, items: [Item]) -> List<Int> {
  var sizes = List<Int>()
  while sizes.sum() < items.size {
    var end = items.size
    while @feeds_for(items[sizes.sum()..end]).is_empty() { end -= 1 }
    sizes.push(end - sizes.sum())
  }

  expect sizes.size == @best_placement(items).sizes.size
  sizes
}

// Returns all that goes on a rail, from left to right, each with its line of the parts list.
fn Machine.assembly(self, rail: Row) -> List<(Item, Text)> {
  items = rail.modules.map(placed => @item(placed.code))
  var assembly = List<(Item, Text)>(), start = 0
  sizes = if @has_old_feeds { @old_sizes(items) } else { @best_placement(items).sizes }
  for size in sizes {
    end = start + size
    feed = @smallest_feed(items[start..end]) else panic("the placement has a feed for them")
    load = fraction(items[start..end].sum(item => item.milliamps), 3)
    rating = fraction(feed.milliamps, 3)
    assembly.push((feed, "feed {feed.code} {load} of {rating} A at {feed.voltage}"))
    for slot in start..end {
      assembly.push((items[slot], "slot {slot + 1} {items[slot].code} M{rail.modules[slot].id}"))
    }

    start = end
  }

  assembly
}

fn Machine.width(self, rail: Row) -> Int { @assembly(rail).sum(((item, _)) => item.width) }

fn Machine.codes_used(self) -> List<Text> {
  @rails.flat_map(rail => @assembly(rail).map(((item, _)) => item.code))
}

fn heading(title: Str, draft: Machine) -> List<Text> {
  var lines: List<Text> = [title, ""]
  for rail in draft.rails {
    excess = draft.width(rail) - rail.length
    if excess > 0 {
      lines += ["WARNING: {rail.name} is overfilled by {fraction(excess, 1)} mm.", ""]
    }
  }

  for area in areas {
    for line in draft.push_warnings(area) { lines += [line, ""] }
  }

  lines
}

pub fn parts_list(installed: Machine, draft: Machine) -> List<Text> {
  var lines = heading("PARTS LIST", draft), listed = List<Text>()
  lines.push("Part Needed Installed To order Description")
  (needed, present) = (draft.codes_used(), installed.codes_used())
  for item in draft.parts() + draft.feeds() + installed.parts() + installed.feeds() {
    need = needed.count(code => code == item.code)
    have = present.count(code => code == item.code)
    if need + have == 0 or listed.has(item.code) { continue }
    listed.push(item.code)
    to_order: Text = if need <= have { "-" } else { "{need - have}" }
    lines.push("{item.code} {need} {have} {to_order} {item.description}")
  }

  for rail in draft.rails {
    lines += ["", "{rail.name}: {fraction(draft.width(rail), 1)} of {fraction(rail.length, 1)} mm"]
    for (_, line) in draft.assembly(rail) { lines.push(line) }
  }

  lines
}

const areas: List<Text> = ["I", "Q"]

// A signal, on the rail at that position, and the bits that it takes.
data Wire { id: Int, channel: Int, rail: Size, bit: Int, bits: Int, address: Text }

// The rails in `first..end`.
data Block { start: Int, first: Size, end: Size }

// Returns the blocks in the order in which they're laid out.
fn Machine.blocks(self, area: Str) -> List<Block> {
  var blocks = List<Block>()
  for index, rail in @rails {
    if index == 0 or rail.starts.has(area) {
      blocks.push(Block { start: rail.starts.get(area) else 0, first: index, end: index })
    }

    blocks[blocks.size - 1].end += 1
  }

  blocks.sorted_by(block => (block.start, block.first))
}

fn Machine.pack(self, area: Str, block: Block, from: Int) -> List<Wire> {
  var wires = List<Wire>(), bit = from
  for rail in block.first..block.end {
    for placed in @rails[rail].modules {
      item = @item(placed.code)
      if (item.kind is "DI" | "AI") != (area == "I") { continue }
      bits = if item.kind is "DI" | "DO" { 1 } else { 16 }
      for channel in 1..=item.channels {
        while bit % bits != 0 { bit += 1 }
        address = if bits == 1 { "{area}{bit / 8}.{bit % 8}" } else { "{area}W{bit / 8}" }
        wires.push(Wire { id: placed.id, channel, rail, bit, bits, address })
        bit += bits
      }
    }
  }

  wires
}

// Returns one area's signals in order of address.
fn Machine.wires(self, area: Str) -> List<Wire> {
  var wires = List<Wire>()
  for block in @blocks(area) {
    reached = wires.last().map(wire => wire.bit + wire.bits) else 0
    wires += @pack(area, block, if reached > block.start { reached } else { block.start })
  }

  wires
}

fn Machine.push_warnings(self, area: Str) -> List<Text> {
  wires = @wires(area)
  @blocks(area).filter_map(block => {
    alone = (try @pack(area, block, block.start).first()).address
    actual = (try wires.first_where(wire => block.first <= wire.rail < block.end)).address
    if actual == alone { return none }
    signals = if area == "I" { "inputs" } else { "outputs" }
    "WARNING: The {signals} of {@rails[block.first].name} are pushed from {alone} to {actual}."
  })
}

// Returns the machine after F, or none if that's refused.
pub fn Machine.fixed(self) -> Machine? {
  var fixed = copy self
  for area in areas {
    for wire in reverse @wires(area) { fixed.rails[wire.rail].starts[area] = wire.bit }
  }

  if fixed.rails.any(rail => rail.starts.any((_, bit) => bit / 8 > 9999)) { none } else { fixed }
}

// Returns the machine after R, or none if that can't be done or would change nothing.
pub fn Machine.reverted(self, installed: Machine) -> Machine? {
  if installed.modules().is_empty() { return none }
  var reverted = Machine { ..self, rails: installed.rails }
  for edit rail in reverted.rails {
    for edit placed in rail.modules {
      if not @parts().any(part => part.code == placed.code) { return none }
      for present in @modules() {
        if present.id == placed.id { placed.names = present.names }
      }
    }
  }

  if reverted == self { none } else { reverted }
}

// `place` has the sheet's columns from Module to Channel.
data Signal { place: Text, address: Text, name: Text }

// Returns the signals rail by rail, each under its module's number and its channel.
fn Machine.signals(self) -> Map<(Int, Int), Signal> {
  wires = areas.flat_map(area => @wires(area))
  addresses = Map.of(wires, wire => ((wire.id, wire.channel), wire.address))
  var signals = Map<(Int, Int), Signal>()
  for rail in @rails {
    for slot, placed in rail.modules {
      for channel in 1..=@item(placed.code).channels {
        signals[(placed.id, channel)] = Signal {
          place: "M{placed.id} {placed.code} {rail.name} {slot + 1} {channel}",
          address: addresses.get((placed.id, channel)) else panic("it's in a block"),
          name: placed.names.get(channel) else "",
        }
      }
    }
  }

  signals
}

fn Signal.line(self, was: Str, now: Str) -> Text { "{@place} {was} {now} {@name}".trim_end() }

pub fn readdressing_sheet(installed: Machine, draft: Machine) -> List<Text> {
  (before, after) = (installed.signals(), draft.signals())
  var rows = List<Text>(), counts = Map.of_pairs([("readdressed", 0), ("new", 0), ("removed", 0)])
  for key, signal in after {
    was = before.get(key)?.address else "(new)"
    if was == signal.address { continue }
    rows.push(signal.line(was, signal.address))
    counts.increment(if before.has(key) { "readdressed" } else { "new" })
  }

  for key, signal in before {
    if after.has(key) { continue }
    rows.push(signal.line(signal.address, "(removed)"))
    counts.increment("removed")
  }

  counts.retain((_, count) => count > 0)
  summary: Text = if before.is_empty() {
    "nothing installed yet"
  } else if rows.is_empty() {
    "addresses as installed"
  } else {
    counts.map((word, count) => "{count} {word}").join(", ")
  }

  var lines = heading("READDRESSING SHEET", draft)
  lines.push("Signals: {summary}.")
  if not rows.is_empty() {
    lines += ["", "Module Part Rail Slot Channel Old New Signal"]
  }

  lines + rows
}

pub fn address_map(draft: Machine) -> List<Text> {
  var lines = heading("ADDRESS MAP", draft)
  lines.push("Rail Start First Last Free")
  for area in areas {
    wires = draft.wires(area)
    var first = 0
    for index, wire in wires {
      next = wires.get(index + 1)
      if next?.rail == wire.rail { continue }
      rail = draft.rails[wire.rail]
      start = rail.starts.get(area).map(bit => "{bit / 8}.{bit % 8}") else "-"
      free = next.map(after => "{after.bit - wire.bit - wire.bits}") else "-"
      lines.push("{rail.name} {start} {wires[first].address} {wire.address} {free}")
      first = index + 1
    }
  }

  lines
}
