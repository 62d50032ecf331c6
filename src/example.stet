// A small bottling line, built from the made-up catalog, for trying the planner.
import ./catalog { Catalog }
import ./layout { Layout, ModuleId, Position }
import ./plan { Plan }
import ./units { Millimeters }

// Each module is a part's code, followed by the names of its first signals.
data ExampleRail { name: Text, length: Millimeters, modules: List<List<Text>> }

const rails: List<ExampleRail> = [
  ExampleRail {
    name: "Main cabinet",
    length: 160,
    modules: [
      ["DI8", "Start", "Stop", "Guard closed", "Air pressure OK"],
      ["DO8", "Infeed belt", "Outfeed belt", "Beacon"],
      ["DO4", "Rinse valve", "Drain valve"],
      ["DI2-AC", "Mains present"],
      ["DO2-AC", "Pump", "Heater"],
    ],
  },
  ExampleRail {
    name: "Filler",
    length: 160,
    modules: [
      ["DI4-5V", "Encoder A", "Encoder B"],
      ["DI4", "Bottle present", "Cap present"],
      ["AI2", "Tank level", "Flow"],
      ["AO2", "Pump speed"],
      ["DO2-H", "Fill valve", "Capper"],
      ["DO2-H", "Clamp", "Reject pusher"],
      ["DO4", "Label feed"],
    ],
  },
]

// The line is installed already, so the first move has something to be compared with.
pub fn bottling_line() -> Plan {
  var built = Layout.new(Catalog.made_up())
  for index, rail in rails {
    built.add_rail(index, rail.name, rail.length)
    for slot, module in rail.modules {
      at = Position { rail: index, slot }
      built.add_module(at, ModuleId(built.highest_id() + 1), module[0]) catch _ {
        panic("the example's parts are in the made-up catalog")
      }

      for channel, name in module[1..] { built.name_signal(at, channel, name) }
    }
  }

  layout = Frozen.of(built)
  Plan(layout, layout)
}

test "the example fits its rails" {
  line = bottling_line()
  expect line.draft.fittings.map(fitting => fitting.groups.size) == [2, 3]
  expect line.draft.overhang(each(0, 1)) is none
}
