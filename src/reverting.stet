// Puts the draft's rails and modules back as they're installed. The draft keeps its own catalog and
// rule for feeds, since those are what it's worked out from when it's next opened.
import ./layout { Module, Rail }
import ./plan { Plan, Survey }

pub type Refusal = nothing_installed | already_as_installed | unlisted_part(Module)

pub fn Refusal.message(self) -> Text {
  match self {
    :nothing_installed => "Can't go back: nothing is installed yet."
    :already_as_installed => "The draft is already as installed."
    :unlisted_part(module) => {
      "Can't go back: {module.tag()} needs the part {module.part.code}, which isn't in the catalog."
    }
  }
}

// Returns none if the draft can go back.
pub fn refusal(plan: Plan) -> Refusal? {
  (draft, installed) = (plan.draft.layout, plan.installed.layout)
  if not plan.has_installed() { return :nothing_installed }
  for rail in installed.rails {
    for module in rail.modules {
      if draft.catalog.part(module.part.code) is none { return :unlisted_part(module) }
    }
  }

  if are_alike(draft.rails, installed.rails) { :already_as_installed } else { none }
}

// This leaves out the signals' names, and the catalog's figures for each part.
fn are_alike(draft: [Rail], installed: [Rail]) -> Bool {
  if draft.size != installed.size { return false }
  for index, rail in draft {
    if not is_alike(rail, installed[index]) { return false }
  }

  true
}

fn is_alike(rail: Rail, installed: Rail) -> Bool {
  if rail.modules.size != installed.modules.size { return false }
  for slot, module in rail.modules {
    marked = installed.modules[slot]
    if module.id != marked.id or module.part.code != marked.part.code { return false }
  }

  rail.name == installed.name
    and rail.length == installed.length
    and rail.starts == installed.starts
}

pub fn reverted_rails(plan: Plan) -> List<Rail> {
  if refusal(plan) is some(reason) { fail reason }
  plan.installed.layout.rails.map(rail => Rail {
    ..rail,
    modules: rail.modules.map(marked => reverted_module(plan.draft.value, marked)),
  })
}

fn reverted_module(draft: Survey, marked: Module) -> Module {
  present = draft.module(marked.id)

  // This shares its text with the version that's kept for undo.
  if present is some(module) and module.part.code == marked.part.code { return module }

  part = draft.layout.catalog.part(marked.part.code) else panic("an unlisted part is refused")
  Module { id: marked.id, part: Frozen.of(part), names: present?.names else marked.names }
}
