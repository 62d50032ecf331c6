// Makes generated edits to a plan and to the plain model, and compares every word of both sheets.
import ./catalog
import ./helpers { at, installed_plan }
import ./plain { Item, Machine, Placed, Row }
import ./plan { Plan }
import ./sheets { Sheet }

// The model reads the made-up catalog for itself. Only its descriptions are in quotes.
fn made_up_items() -> List<Item> {
  catalog.made_up_csv.lines()[1..].map(line => {
    [code, description, rest] = line.split('"').list() else panic("it has a description")
    [_, kind, channels, width, voltage, current] =
      rest.split(',').list() else panic("it has every column")
    Item {
      code: code.trim_suffix(","),
      description,
      kind,
      channels: if kind == "feed" { 0 } else { number(channels) },
      width: if width.has('.') { number(width.replace(".", "")) } else { number(width) * 10 },
      voltage,
      milliamps: number(current),
    }
  })
}

fn number(digits: Str) -> Int { digits.to_int() else panic("it's a number") }

fn lines_of(sheet: Sheet, plan: Plan) -> List<Text> {
  sheet.render(plan).lines().map(line => line.words().list().join(" "))
}

type Step = add(u8, u8, u8) | remove(u8, u8) | move(u8, u8, u8, u8) | install
type Steps = List<Step> where it.size <= 40

test "the sheets agree with the model after any edits" (steps: Steps) {
  var real = installed_plan("DI4 DO8 DO8 AI2 | DO2-H DO4 AO2 | ")
  var draft = Machine {
    catalog: made_up_items(),
    rails: ["R1", "R2", "R3"].map(name => Row { name, length: 3000 }),
  }

  for index, code in ["DI4", "DO8", "DO8", "AI2", "DO2-H", "DO4", "AO2"] {
    draft.rails[index / 4].modules.push(Placed { id: index + 1, code })
  }

  var installed = copy draft
  for step in steps {
    var layout = copy real.draft.layout.value
    match step {
      :add(part, rail, slot) => {
        code = draft.parts()[part % draft.parts().size].code
        to = at(rail % 3, slot % (draft.rails[rail % 3].modules.size + 1))
        id = real.next_id() else panic("there are ids left")
        layout.add_module(to, id, code)
        draft.rails[to.rail].modules.insert(to.slot, Placed { id, code })
      }
      :remove(rail, slot) => if not draft.rails[rail % 3].modules.is_empty() {
        from = at(rail % 3, slot % draft.rails[rail % 3].modules.size)
        layout.remove_module(from)
        _ = draft.rails[from.rail].modules.remove(from.slot)
      }
      :move(rail, slot, to_rail, to_slot) => if not draft.rails[rail % 3].modules.is_empty() {
        from = at(rail % 3, slot % draft.rails[rail % 3].modules.size)
        moved = draft.rails[from.rail].modules.remove(from.slot)
        to = at(to_rail % 3, to_slot % (draft.rails[to_rail % 3].modules.size + 1))
        draft.rails[to.rail].modules.insert(to.slot, moved)
        layout.move_module(from, to)
      }
      :install => (real, installed) = (real.as_installed(), draft)
    }

    real = real.with_draft(layout)
  }

  expect lines_of(:parts, real) == plain.parts_list(installed, draft)
  expect lines_of(:readdressing, real) == plain.readdressing_sheet(installed, draft)
}
