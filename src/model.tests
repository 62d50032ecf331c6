// Checks the printed sheets against a plain model of the rules, for generated rearrangements. The
// model has its own copy of the catalog's figures, and only reads the sheets as text.
import ./helpers { at, installed_plan }
import ./sheets { Sheet }

table Item | code: Str | area: Str | bits: Int | channels: Int | voltage: Str | draw: Int {
  inputs   | "DI4"     | "I"       | 1         | 4             | "24"         | 120
  outputs  | "DO8"     | "Q"       | 1         | 8             | "24"         | 3200
  heavy    | "DO2-H"   | "Q"       | 1         | 2             | "24"         | 4000
  valves   | "DO4"     | "Q"       | 1         | 4             | "24"         | 2000
  gauges   | "AI2"     | "I"       | 16        | 2             | "24"         | 90
  drives   | "AO2"     | "Q"       | 16        | 2             | "24"         | 160
  logic    | "DI4-5V"  | "I"       | 1         | 4             | "5"          | 350
  relays   | "DO2-AC"  | "Q"       | 1         | 2             | "230"        | 2000
}

// Each feed's code, voltage and rating.
const feeds: List<(Text, Text, Int)> = [
  ("F24-4", "24", 4000),
  ("F24-10", "24", 10_000),
  ("F5-1", "5", 1000),
  ("F230-6", "230", 6000),
]

data Placed { id: Int, item: Item }

type Rails = List<List<Placed>>
type Step = add(Item, u8, u8) | remove(u8, u8) | move(u8, u8, u8, u8) | install
type Steps = List<Step> where it.size <= 40

// Returns each signal's address, under a key such as "M3 1".
fn model_addresses(rails: Rails) -> Map<Text, Text> {
  var addresses = Map<Text, Text>()
  for area in ["I", "Q"] {
    var bit = 0
    for placed in rails.flat_map(rail => rail.filter(placed => placed.item.area == area)) {
      for channel in 1..=placed.item.channels {
        while bit % placed.item.bits != 0 { bit += 1 }
        place = if placed.item.bits == 1 { "{bit / 8}.{bit % 8}" } else { "W{bit / 8}" }
        addresses["M{placed.id} {channel}"] = "{area}{place}"
        bit += placed.item.bits
      }
    }
  }

  addresses
}

fn check_readdressing(sheet: Str, installed: Rails, draft: Rails) {
  (before, after) = (model_addresses(installed), model_addresses(draft))
  var expected = Set<Text>()
  for signal in before.keys() + after.keys() {
    (was, now) = (before.get(signal) else "(new)", after.get(signal) else "(removed)")
    if was != now { expected.add("{signal} {was} {now}") }
  }

  var listed = List<Text>()
  for line in sheet.lines() {
    if line.words().list() is [tag, _, "R1" | "R2" | "R3", _, channel, was, now] {
      listed.push("{tag} {channel} {was} {now}")
    }
  }

  expect listed.sorted() == expected.keys().sorted()
}

// Tries every place where the last feed could go.
fn fewest_feeds(rail: [Placed]) -> Int {
  var fewest: List<Int> = [0]
  for end in 1..=rail.size {
    var best = end
    for start in 0..end {
      run = rail[start..end]
      can_share = feeds.any(((_, voltage, rating)) => {
        run.all(placed => placed.item.voltage == voltage)
          and run.sum(placed => placed.item.draw) <= rating
      })

      if can_share { best = min(best, fewest[start] + 1) }
    }

    fewest.push(best)
  }

  fewest[rail.size]
}

// Follows one rail's lines of the parts list from left to right, as the current would.
fn check_rail(section: Str, rail: [Placed]) {
  var voltage = "", spare = 0, feed_count = 0, slot = 0
  for line in section.lines() {
    words = line.words().list()
    if words is ["feed", code, ..] {
      feed = feeds.first_where(feed => feed.0 == code) else panic("it's in the catalog")
      (voltage, spare) = (feed.1, feed.2)
      feed_count += 1
    } else if words is ["slot", _, _, tag] {
      spare -= rail[slot].item.draw
      expect tag == "M{rail[slot].id}" and rail[slot].item.voltage == voltage and spare >= 0
      slot += 1
    }
  }

  expect slot == rail.size and feed_count == fewest_feeds(rail)
}

test "the sheets agree with the model after any edits" (steps: Steps) {
  var real = installed_plan("DI4 DO8 DO8 AI2 | DO2-H DO4 AO2 | ")
  var draft: Rails = [[], [], []]
  for index, item in [Item.inputs, :outputs, :outputs, :gauges, :heavy, :valves, :drives] {
    draft[index / 4].push(Placed { id: index + 1, item })
  }

  var installed = copy draft
  for step in steps {
    var layout = copy real.draft.layout.value
    match step {
      :add(item, rail, slot) => {
        to = at(rail % 3, slot % (draft[rail % 3].size + 1))
        id = real.next_id() else panic("there are ids left")
        layout.add_module(to, id, item.code)
        draft[to.rail].insert(to.slot, Placed { id, item })
      }
      :remove(rail, slot) => if not draft[rail % 3].is_empty() {
        from = at(rail % 3, slot % draft[rail % 3].size)
        layout.remove_module(from)
        _ = draft[from.rail].remove(from.slot)
      }
      :move(rail, slot, to_rail, to_slot) => if not draft[rail % 3].is_empty() {
        from = at(rail % 3, slot % draft[rail % 3].size)
        moved = draft[from.rail].remove(from.slot)
        to = at(to_rail % 3, to_slot % (draft[to_rail % 3].size + 1))
        draft[to.rail].insert(to.slot, moved)
        layout.move_module(from, to)
      }
      :install => (real, installed) = (real.as_installed(), draft)
    }

    real = real.with_draft(layout)
  }

  check_readdressing(Sheet.readdressing.render(real), installed, draft)
  sections = Sheet.parts.render(real).split_text("\n\n").list()
  for index, section in sections.last_items(3) { check_rail(section, draft[index]) }
}
