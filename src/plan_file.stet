// The JSON that a plan is saved as.
import json { Json }
import ./addressing
import ./catalog { Catalog }
import ./layout { Layout, ModuleId, Position, Rail }
import ./plan { Plan }
import ./power { FeedRule }
import ./starts { Start, Starts }
import ./units { Millimeters }

// The draft only names its parts, so that it follows the catalog when that's edited.
data SavedPlan { rails: List<SavedRail>, installed: SavedInstallation }
  where not rails.is_empty(), "a plan needs a rail"

SavedPlan is Json { is_saved = true }

// The installed version keeps the catalog that it was built from, so that an edit of the catalog
// shows up as a change, and doesn't rewrite what's in the machine. It keeps the rule that placed
// its feeds for the same reason. The first release had only one rule, and didn't name it.
data SavedInstallation {
  rails: List<SavedRail>,
  catalog: Catalog,
  feed_rule: FeedRule = :longest_runs,
}

data SavedRail {
  name: Text,
  length_mm: Millimeters,
  inputs_from: Start? = none,
  outputs_from: Start? = none,
  modules: List<SavedModule>,
}

data SavedModule { id: ModuleId, part: Text, names: Map<Size, Text> = Map() }

// The same rails have the same modules in the same order. This leaves out the signals' names.
spec fn describes(saved: [SavedRail], rails: [Rail]) -> Bool {
  saved.size == rails.size and every index, rail in rails {
    describes_rail(saved[index], rail, saved[index].modules.size)
  }
}

// The rail has just the first `count` of the saved one's modules.
spec fn describes_rail(saved: SavedRail, rail: Rail, count: Int) -> Bool {
  rail.name == saved.name
    and rail.length == saved.length_mm
    and rail.starts.inputs == saved.inputs_from
    and rail.starts.outputs == saved.outputs_from
    and rail.modules.size == count
    and count <= saved.modules.size
    and every slot, module in rail.modules {
      module.id == saved.modules[slot].id and module.part.code == saved.modules[slot].part
    }
}

pub data Invalid { message: Text }

pub fn encode(plan: Plan) -> Text {
  installed = SavedInstallation {
    rails: saved_rails(plan.installed.layout.value),
    catalog: plan.installed.layout.catalog.value,
    feed_rule: plan.installed.layout.feed_rule,
  }

  json.pretty(json.encode(SavedPlan { rails: saved_rails(plan.draft.layout.value), installed }))
    + "\n"
}

fn saved_rails(layout: Layout) -> List<SavedRail> {
  claim describes(result, layout.rails)

  layout.rails.map(rail => SavedRail {
    name: rail.name,
    length_mm: rail.length,
    inputs_from: rail.starts.inputs,
    outputs_from: rail.starts.outputs,
    modules: rail.modules.map(module => SavedModule {
      id: module.id,
      part: module.part.code,
      names: module.names.value,
    }),
  })
}

pub fn decode(bytes: [u8], parts: Catalog) -> Plan {
  // The file has no addresses, so these rules are what say how the machine is wired. They have to
  // hold for these files even if drafts come to be addressed another way.
  claim if succeeds {
    addressing.are_in_blocks(
      result.installed.addresses, result.installed.layout.value, result.installed.origins,
    )
  }

  claim if succeeds and addressing.has_no_starts(result.installed.layout.rails) {
    addressing.are_packed_from_zero(result.installed.addresses, result.installed.layout.value)
  }

  // What's installed comes from the file alone, whatever the folder's catalog has become.
  claim if succeeds {
    if json.decode_saved<SavedPlan>(bytes) returns file {
      describes(file.installed.rails, result.installed.layout.rails)
        and identical(result.installed.layout.catalog.value, file.installed.catalog)
        and result.installed.layout.feed_rule == file.installed.feed_rule
        and describes(file.rails, result.draft.layout.rails)
        and identical(result.draft.layout.catalog.value, parts)
    }
  }

  saved = json.decode_saved<SavedPlan>(bytes) catch e { fail Invalid { message: "{e}" } }
  draft = rebuild(saved.rails, parts, :least_width)
  installed = rebuild(saved.installed.rails, saved.installed.catalog, saved.installed.feed_rule)
  Plan(Frozen.of(draft), Frozen.of(installed))
}

// The file may have been edited by hand, so each module is added as the editor would add it.
fn rebuild(rails: [SavedRail], parts: Catalog, feed_rule: FeedRule) -> Layout {
  claim if succeeds {
    describes(rails, result.rails)
      and identical(result.catalog.value, parts)
      and result.feed_rule == feed_rule
  }

  var built = Layout.new(parts, feed_rule)
  for index, rail in rails {
    built.add_rail(index, rail.name, rail.length_mm)
    built.set_starts(index, Starts { inputs: rail.inputs_from, outputs: rail.outputs_from })
    for slot, module in rail.modules {
      invariant built.rails.size == index + 1 and describes(rails[..index], built.rails[..index])
      invariant describes_rail(rail, built.rails[index], slot)

      at = Position { rail: index, slot }
      built.add_module(at, module.id, module.part) catch refusal {
        fail Invalid {
          message: match refusal {
            :unknown_part => "M{module.id} needs the part {module.part}, which isn't in the catalog"
            :id_in_use => "M{module.id} is in two places"
          },
        }
      }

      for channel, name in module.names { built.name_signal(at, channel, name) }
    }
  }

  built
}
