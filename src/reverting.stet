// Puts the draft's rails and modules back as they're installed. The draft keeps its own catalog and
// rule for feeds, since those are what it's worked out from when it's next opened.
import ./layout { Module, Rail }
import ./plan { Plan, Survey }

pub type Refusal = nothing_installed | already_as_installed | unlisted_part(Module)

pub fn Refusal.message(self) -> Text {
  match self {
    :nothing_installed => "Can't go back: nothing is installed yet."
    :already_as_installed => "The draft is already as installed."
    :unlisted_part(module) => {
      "Can't go back: {module.tag()} needs the part {module.part.code}, which isn't in the catalog."
    }
  }
}

// The rails are the installed ones, in their order. Each has just its installed modules, with their
// numbers and parts, in their slots.
pub spec fn is_as_installed(draft: [Rail], installed: [Rail]) -> Bool {
  draft.size == installed.size
    and every index, rail in draft { is_installed_rail(rail, installed[index]) }
}

spec fn is_installed_rail(rail: Rail, installed: Rail) -> Bool {
  layout.is_same_rail(rail, installed)
    and rail.modules.size == installed.modules.size
    and every slot, module in rail.modules {
      module.id == installed.modules[slot].id
        and module.part.code == installed.modules[slot].part.code
    }
}

// The module has the names that it had in the draft, or if it wasn't there, its marked ones.
spec fn is_well_named(module: Module, draft: [Rail], marked: Module) -> Bool {
  if not layout.has_id(draft, module.id) { return identical(module.names, marked.names) }
  every rail in draft {
    every present in rail.modules {
      if present.id == module.id { identical(module.names, present.names) }
    }
  }
}

pub spec fn is_reverted(plan: Plan, rails: [Rail]) -> Bool {
  installed = plan.installed.layout.rails
  is_as_installed(rails, installed) and every index, rail in rails {
    every slot, module in rail.modules {
      is_well_named(module, plan.draft.layout.rails, installed[index].modules[slot])
    }
  }
}

spec fn has_installed_parts(plan: Plan) -> Bool {
  every rail in plan.installed.layout.rails {
    every module in rail.modules { plan.draft.layout.catalog.part(module.part.code) is not none }
  }
}

pub spec fn can_revert(plan: Plan) -> Bool {
  plan.has_installed()
    and has_installed_parts(plan)
    and not is_as_installed(plan.draft.layout.rails, plan.installed.layout.rails)
}

// Returns none if the draft can go back.
pub fn refusal(plan: Plan) -> Refusal? {
  claim (result is none) == can_revert(plan)

  (draft, installed) = (plan.draft.layout, plan.installed.layout)
  if not plan.has_installed() { return :nothing_installed }
  for rail in installed.rails {
    for module in rail.modules {
      if draft.catalog.part(module.part.code) is none { return :unlisted_part(module) }
    }
  }

  if are_alike(draft.rails, installed.rails) { :already_as_installed } else { none }
}

// This leaves out the signals' names, and the catalog's figures for each part.
fn are_alike(draft: [Rail], installed: [Rail]) -> Bool {
  claim result == is_as_installed(draft, installed)

  if draft.size != installed.size { return false }
  for index, rail in draft {
    if not is_alike(rail, installed[index]) { return false }
  }

  true
}

fn is_alike(rail: Rail, installed: Rail) -> Bool {
  claim result == is_installed_rail(rail, installed)

  if rail.modules.size != installed.modules.size { return false }
  for slot, module in rail.modules {
    marked = installed.modules[slot]
    if module.id != marked.id or module.part.code != marked.part.code { return false }
  }

  rail.name == installed.name
    and rail.length == installed.length
    and rail.starts == installed.starts
}

pub fn reverted_rails(plan: Plan) -> List<Rail> {
  claim succeeds == can_revert(plan)
  claim if succeeds { is_reverted(plan, result) and not result.is_empty() }
  claim if succeeds {
    layout.has_distinct_ids(result)
      and layout.has_parts_from(result, plan.draft.layout.catalog.value)
  }

  if refusal(plan) is some(reason) { fail reason }
  plan.installed.layout.rails.map(rail => Rail {
    ..rail,
    modules: rail.modules.map(marked => reverted_module(plan.draft.value, marked)),
  })
}

fn reverted_module(draft: Survey, marked: Module) -> Module {
  claim result.id == marked.id and result.part.code == marked.part.code
  claim draft.layout.catalog.part(result.part.code) == result.part.value
  claim is_well_named(result, draft.layout.rails, marked)

  present = draft.module(marked.id)

  // This shares its text with the version that's kept for undo.
  if present is some(module) and module.part.code == marked.part.code { return module }

  part = draft.layout.catalog.part(marked.part.code) else panic("an unlisted part is refused")
  Module { id: marked.id, part: Frozen.of(part), names: present?.names else marked.names }
}
