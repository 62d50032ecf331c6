// The plan that's being edited, and what the user can do to it. This knows nothing of the screen.
import ./layout { Module, Position, Rail }
import ./plan { Plan }

// The cursor is always on a module, or at slot 0 of an empty rail. There's always a rail.
pub type Editor { pub readonly plan: Plan, pub readonly cursor: Position }

pub type Direction = left | right | up | down | start | end

pub fn Editor.new(take plan: Plan) -> Editor {
  require not plan.draft.layout.rails.is_empty()

  Editor { plan, cursor: Position { rail: 0, slot: 0 } }
}

pub fn Editor.rails(self) -> [Rail] { @plan.draft.layout.rails }

pub fn Editor.selected(self) -> read Module? { @plan.draft.layout.module_at(@cursor) }

pub fn Editor.step(edit self, direction: Direction) {
  rail = match direction {
    :up => max(@cursor.rail - 1, 0)
    :down => min(@cursor.rail + 1, @rails().size - 1)
    :left | :right | :start | :end => @cursor.rail
  }

  last = max(@rails()[rail].modules.size - 1, 0)
  slot = match direction {
    :left => max(@cursor.slot - 1, 0)
    :right => min(@cursor.slot + 1, last)
    :start => 0
    :end => last
    :up | :down => min(@cursor.slot, last)
  }

  @cursor = Position { rail, slot }
}
