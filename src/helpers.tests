// Layouts and plans for tests, from the made-up catalog, and ways to put what they show in brief.
import ./catalog { Catalog }
import ./layout { Layout, ModuleId, Position }
import ./plan { Plan }
import ./plan_file
import ./starts { Start, Starts }

// This has none of the made-up catalog's parts.
pub const own_catalog = """
  code,description,kind,channels,width_mm,voltage,current_ma
  X9,Nine inputs,DI,9,8,48VDC,100
  P48,Supply,feed,,10,48VDC,150
  """

// "DI8 DO4 | AI2" gives two rails of 300 mm, named R1 and R2, with modules M1 to M3.
pub fn layout_of(rails: Str, parts: Catalog = Catalog.made_up()) -> Layout {
  var built = Layout.new(parts)
  for rail, codes in rails.split('|').list() {
    built.add_rail(rail, "R{rail + 1}", 300)
    for slot, code in codes.words().list() {
      built.add_module(Position { rail, slot }, ModuleId(built.highest_id() + 1), code)
    }
  }

  built
}

// Returns the order of the modules, as in "M1 M2 | M3".
pub fn tags(shown: Layout) -> Text {
  shown.rails.map(rail => rail.modules.map(module => module.tag()).join(" ")).join(" | ")
}

// Returns the text's words, with one space between them.
pub fn squeezed(text: Str) -> Text { text.words().list().join(" ") }

pub fn at(rail: Size, slot: Size) -> Position { Position { rail, slot } }

// An empty text leaves that start blank.
pub fn starts_of(inputs: Str, outputs: Str = "") -> Starts {
  Starts { inputs: Start.read(inputs), outputs: Start.read(outputs) }
}

// A plan whose draft is the same as the installed version.
pub fn installed_plan(rails: Str) -> Plan {
  built = Frozen.of(layout_of(rails))
  Plan(built, built)
}

// A plan with this draft, and nothing installed.
pub fn uninstalled_plan(draft: Layout) -> Plan { installed_plan("").with_draft(draft) }

// Saves the plan, and opens it after this edit of the made-up catalog.
pub fn reopened(plan: Plan, from: Str, to: Str) -> Plan {
  plan_file.decode(plan_file.encode(plan), Catalog.read(catalog.made_up_csv.replace(from, to)))
}

// The file that the first release saved for the same layouts, which named no rule for feeds.
pub fn first_release_file(plan: Plan) -> Text {
  rule = plan.installed.layout.feed_rule
  plan_file.encode(plan).replace(",\n    \"feed_rule\": \"{rule.name}\"", "")
}
