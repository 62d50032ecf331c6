// The JSON that a plan is saved as.
import json { Json }
import ./catalog { Catalog }
import ./layout { Layout, ModuleId, Position }
import ./plan { Plan }
import ./units { Millimeters }

// The draft only names its parts, so that it follows the catalog when that's edited.
data SavedPlan { rails: List<SavedRail>, installed: SavedInstallation }
  where not rails.is_empty(), "a plan needs a rail"

SavedPlan is Json { is_saved = true }

// The installed version keeps the catalog that it was built from, so that an edit of the catalog
// shows up as a change, and doesn't rewrite what's in the machine.
data SavedInstallation { rails: List<SavedRail>, catalog: Catalog }

data SavedRail { name: Text, length_mm: Millimeters, modules: List<SavedModule> }
data SavedModule { id: ModuleId, part: Text, names: Map<Size, Text> = Map() }

pub data Invalid { message: Text }

pub fn encode(plan: Plan) -> Text {
  installed = SavedInstallation {
    rails: saved_rails(plan.installed.layout.value),
    catalog: plan.installed.layout.catalog.value,
  }

  json.pretty(json.encode(SavedPlan { rails: saved_rails(plan.draft.layout.value), installed }))
    + "\n"
}

fn saved_rails(layout: Layout) -> List<SavedRail> {
  layout.rails.map(rail => SavedRail {
    name: rail.name,
    length_mm: rail.length,
    modules: rail.modules.map(module => SavedModule {
      id: module.id,
      part: module.part.code,
      names: module.names,
    }),
  })
}

pub fn decode(bytes: [u8], parts: Catalog) -> Plan {
  saved = json.decode_saved<SavedPlan>(bytes) catch e { fail Invalid { message: "{e}" } }
  draft = rebuild(saved.rails, parts)
  installed = rebuild(saved.installed.rails, saved.installed.catalog)
  Plan(Frozen.of(draft), Frozen.of(installed))
}

// The file may have been edited by hand, so each module is added as the editor would add it.
fn rebuild(rails: [SavedRail], parts: Catalog) -> Layout {
  var built = Layout.new(parts)
  for index, rail in rails {
    built.add_rail(index, rail.name, rail.length_mm)
    for slot, module in rail.modules {
      at = Position { rail: index, slot }
      built.add_module(at, module.id, module.part) catch refusal {
        fail Invalid {
          message: match refusal {
            :unknown_part => "M{module.id} needs the part {module.part}, which isn't in the catalog"
            :id_in_use => "M{module.id} is in two places"
          },
        }
      }

      for channel, name in module.names { built.name_signal(at, channel, name) }
    }
  }

  built
}
