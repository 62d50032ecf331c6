// The panel below the lanes, which sums up the readdressing sheet with a line for each module.
import extra/tui { Frame, Run, Style }
import ./addressing { Address, Change, Changes }
import ./layout { ModuleId }
import ./plan { Plan }
import ./styles

// A module's neighboring signals, which have all shifted, all been added or all been removed.
data Shift { module: ModuleId, first: Change, last: Change }

// Stops at `limit`, since one move can shift every module of a large controller.
fn first_shifts(changes: Changes, limit: Int) -> List<Shift> {
  var shifts = List<Shift>()
  for signal, change in changes {
    if edit shifts.last() is some(shift)
        and shift.module == signal.module
        and is_alike(shift.last, change) {
      shift.last = change
    } else if shifts.size < limit {
      shifts.push(Shift { module: signal.module, first: change, last: change })
    } else {
      break
    }
  }

  shifts
}

fn is_alike(a: Change, b: Change) -> Bool {
  (a.was is none) == (b.was is none) and (a.now is none) == (b.now is none)
}

pub fn draw(edit frame: Frame, plan: Plan) {
  if not plan.has_installed() {
    return frame.put(
      0,
      0,
      "Press I to mark this layout as installed. Moves are then compared with it.",
      styles.muted,
    )
  }

  if plan.changes.is_empty() {
    return frame.put(0, 0, "Every address is as installed.", styles.muted)
  }

  shifts = first_shifts(plan.changes.value, frame.rows + 1)
  for row, shift in shifts {
    if shifts.size > frame.rows and row == frame.rows - 1 {
      return frame.put(0, row, "… and more. Press r for the whole sheet.", styles.muted)
    }

    runs = describe(plan, shift)
    frame.put_row(0, row, runs)
    if styles.columns_of(runs) > frame.columns { frame.put(frame.columns - 1, row, "…", Style {}) }
  }
}

fn describe(plan: Plan, shift: Shift) -> List<Run> {
  (rail, slot) = plan.locate(shift.module, shift.first)
  module = rail.modules[slot]
  was = span(shift.first.was, shift.last.was) else "new"
  now = span(shift.first.now, shift.last.now) else "removed"
  style = if shift.first.was is none { styles.added } else { styles.shifted }
  [
    Run { text: "{module.tag()} {module.part.code} ".pad_end(16), style: Style { bold: true } },
    Run { text: "{was.pad_start(15)} → " },
    Run { text: "{now} ".pad_end(17), style },
    Run { text: "{rail.name}, slot {slot + 1}", style: styles.muted },
  ]
}

fn span(first: Address?, last: Address?) -> Text? {
  (from, to) = (try first, try last)
  if from == to { from.label() } else { "{from.label()}..{to.label()}" }
}
