// Draws each rail as a lane. A box holds one feed and the modules that draw from it:
//
//     ╭─FEED──┬▼M1────┬─M2────╮
//     │F24-4  │DI8    │DO4    │
//     │24VDC  │I1.0   │Q0.0   │   the first address
//     │56%    │←I0.0  │       │   the installed one, if it differs
//     ┕━━━━━━━┷━━━━━━━┷━━━━━━━┙
import extra/tui { Color, Frame, Run, Style }
import ./addressing { SignalId }
import ./areas { Area }
import ./catalog { Catalog }
import ./editor { Editor }
import ./layout { Module, Position }
import ./plan { Plan, Survey }
import ./power { Group }
import ./pushes
import ./styles
import ./units { Voltage, short }

const box_rows = 5
pub const lane_rows = box_rows + 1

// A cell's columns include its left border.
const cell_columns = 8
const inner_columns = cell_columns - 1
const gauge_columns = 12
const name_columns = 24
const voltage_colors: [Color; 3] = [:cyan, :magenta, :blue]

table Mark | symbol: Str {
  plain    | "─"
  selected | "▼"
  carried  | "◆"
}

data Cell { title: Text, lines: List<Line>, mark: Mark = :plain }

type LineKind = code | address | installed_address | note

data Line { text: Text, style: Style = Style {}, kind: LineKind = :note }

// Draws as many lanes as fit, with the cursor's in the middle.
pub fn draw(edit frame: Frame, editor: Editor) {
  count = min(max(frame.rows / lane_rows, 1), editor.rails().size)
  first = (editor.cursor.rail - count / 2).clamp(0, editor.rails().size - count)
  for rail in first..first + count {
    top = (rail - first) * lane_rows
    above = if rail == first { hidden_count("↑", first) } else { none }
    below = if rail == first + count - 1 {
      hidden_count("↓", editor.rails().size - rail - 1)
    } else {
      none
    }

    hidden = below else above else ""
    room = frame.columns - tui.display_width(hidden)
    frame.put_row(0, top, heading(editor, rail, room))
    frame.put(room, top, hidden, styles.muted)

    var boxes = Frame.new((frame.columns, box_rows))
    draw_lane(edit boxes, editor, rail)
    frame.put_frame(0, top + 1, boxes)
  }
}

fn hidden_count(arrow: Str, count: Int) -> Text? {
  if count == 0 { none } else { " {arrow} {count} more " }
}

// If the starts don't fit in `room` columns, the rest gives way, so that a push isn't cut off.
fn heading(editor: Editor, index: Size, room: Int) -> List<Run> {
  rail = editor.rails()[index]
  fitting = editor.plan.draft.fittings[index]
  overhang = editor.plan.draft.overhang(index)
  filled = min((fitting.width.units * gauge_columns).ceil_div(rail.length.units), gauge_columns)
  style = if overhang is none { Style {} } else { styles.alarm }
  gauge = Run { text: " " + "█".repeat(filled) + "░".repeat(gauge_columns - filled), style }
  used = " {short(fitting.width)} of {short(rail.length)} mm"
  excess = if overhang is some(length) { " {short(length)} mm over" } else { "" }
  width = Run { text: if overhang is none { used } else { "{used},{excess}" }, style }
  feeds = Run { text: " · {fitting.groups.size.with_noun("feed", "feeds")}", style: styles.muted }
  starts = start_notes(editor.plan.draft.value, index)

  name = name_label(editor, index, name_columns)
  for details in [[name, gauge, width, feeds] + starts, [name, width, feeds] + starts] {
    if starts.is_empty() or styles.columns_of(details) <= room { return details }
  }

  essentials = [Run { text: excess, style }] + starts
  [name_label(editor, index, (room - styles.columns_of(essentials) - 2).clamp(1, name_columns))]
    + essentials
}

fn name_label(editor: Editor, index: Size, columns: Size) -> Run {
  Run {
    text: " {tui.truncate(editor.rails()[index].name, columns)} ",
    style: Style { bold: true, reverse: index == editor.cursor.rail },
  }
}

// Reads as " · from I4.0 (pushed), Q11.0".
fn start_notes(survey: Survey, rail: Size) -> List<Run> {
  var notes = List<Run>()
  for area in Area.all {
    start = survey.layout.rails[rail].starts.of_area(area) else continue
    notes.push(Run {
      text: "{if notes.is_empty() { " · from" } else { "," }} {area.letter}{start.label()}",
    })

    if pushes.of_rail(survey, rail, area) is not none {
      notes.push(Run { text: " (pushed)", style: styles.alarm })
    }
  }

  notes
}

// Where a group's feed starts. Each group before it has a feed, and a column for its right border.
fn feed_column(index: Int, group: Group) -> Int { (group.start + index) * cell_columns + index }

fn draw_lane(edit frame: Frame, editor: Editor, rail: Size) {
  groups = editor.plan.draft.fittings[rail].groups
  last = groups.last()
    else return frame.put(2, box_rows / 2, "Empty. Press a to add a module.", styles.muted)

  // Every lane scrolls to the cursor's slot, so that a module can be seen before it's reached.
  slot = min(editor.cursor.slot, last.end - 1)
  feeds = groups.count(group => group.start <= slot)
  middle = (slot + feeds) * cell_columns + feeds + cell_columns / 2
  width = feed_column(groups.size - 1, last) + (last.end - last.start + 1) * cell_columns + 1
  room = frame.columns - 2
  scroll = max(min(middle - room / 2, width - room), 0)

  for index, group in groups {
    draw_group(edit frame, editor, rail, group, 1 + feed_column(index, group) - scroll)
  }

  for row in 0..box_rows {
    if scroll > 0 {
      frame.put(0, row, if row == 2 { "‹" } else { " " }, Style { bold: true })
    }

    if width - scroll > room {
      frame.put(room + 1, row, if row == 2 { "›" } else { " " }, Style { bold: true })
    }
  }
}

fn draw_group(edit frame: Frame, editor: Editor, rail: Size, group: Group, left: Int) {
  border = Style {
    color: voltage_color(editor.plan.draft.layout.catalog.value, group.feed.voltage),
  }

  draw_border(edit frame, left, "╭", "┕", border)
  draw_cell(edit frame, left, feed_cell(group, border), border)

  var column = left + cell_columns
  for slot in group.start..group.end {
    if -cell_columns < column < frame.columns {
      cell = module_cell(editor.plan, editor.rails()[rail].modules[slot])
      draw_border(edit frame, column, "┬", "┷", border)
      draw_cell(
        edit frame,
        column,
        Cell { ..cell, mark: mark_at(editor, Position { rail, slot }) },
        border,
      )
    }

    column += cell_columns
  }

  draw_border(edit frame, column, "╮", "┙", border)
}

fn mark_at(editor: Editor, at: Position) -> Mark {
  if at != editor.cursor { :plain } else if editor.is_carrying() { :carried } else { :selected }
}

fn draw_border(edit frame: Frame, column: Int, top: Str, bottom: Str, style: Style) {
  frame.put(column, 0, top, style)
  for row in 1..box_rows - 1 { frame.put(column, row, "│", style) }
  frame.put(column, box_rows - 1, bottom, style)
}

fn draw_cell(edit frame: Frame, column: Int, cell: Cell, border: Style) {
  is_selected = cell.mark is not :plain
  frame.put(column + 1, 0, "─".repeat(inner_columns), border)
  frame.put(column + 1, box_rows - 1, "━".repeat(inner_columns), border)
  frame.put(
    column + 1,
    0,
    cell.mark.symbol,
    if is_selected { Style { bold: true } } else { border },
  )
  title = tui.truncate(cell.title, inner_columns - 1)
  put_whole(edit frame, column + 2, 0, title, Style { bold: is_selected })
  for row, line in cell.lines {
    draw_line(edit frame, column, row + 1, line, Style { ..line.style, reverse: is_selected })
  }
}

// `column` is that of the cell's left border.
fn draw_line(edit frame: Frame, column: Int, row: Int, line: Line, style: Style) {
  frame.put(column + 1, row, " ".repeat(inner_columns), style)

  // The arrow of "←I9999.4" goes on the border to make room.
  covers_border = line.kind is :installed_address and tui.display_width(line.text) > inner_columns
  indent = if covers_border { 0 } else { 1 }
  text = tui.truncate(line.text, cell_columns - indent)
  if line.kind is :note {
    frame.put(column + indent, row, text, style)
  } else {
    put_whole(edit frame, column + indent, row, text, style)
  }
}

// Part of a number, a code or an address could pass for another, so one that the lane's ends would
// cut is left out.
fn put_whole(edit frame: Frame, column: Int, row: Int, text: Str, style: Style) {
  if 0 < column and column + tui.display_width(text) < frame.columns {
    frame.put(column, row, text, style)
  }
}

fn feed_cell(group: Group, style: Style) -> Cell {
  // Rounding up keeps a small load from showing as none. A rating of 0 can only have no load.
  percent = if group.load == 0 { 0 } else { (group.load * 100).ceil_div(group.feed.rating) }
  Cell {
    title: "FEED",
    lines: [
      Line { text: group.feed.code, style, kind: :code },
      Line { text: group.feed.voltage.label(), style },
      Line { text: "{percent}%", style },
    ],
  }
}

fn module_cell(plan: Plan, module: Module) -> Cell {
  first = SignalId { module: module.id, channel: 0 }
  address = plan.draft.addresses.get(first) else panic("every signal has an address")
  note = change_note(plan, module)
  Cell {
    title: module.tag(),
    lines: [
      Line { text: module.part.code, style: Style { bold: true }, kind: :code },
      Line { text: address.label(), style: note.style, kind: :address },
      note,
    ],
  }
}

// A module's signals are side by side, so if the first hasn't moved, they can only differ in
// number.
fn change_note(plan: Plan, module: Module) -> Line {
  if not plan.has_installed() { return Line { text: "" } }
  if plan.changes.get(SignalId { module: module.id, channel: 0 }) is some(change) {
    was = change.was else return Line { text: "new", style: styles.added }
    return Line { text: "←{was.label()}", style: styles.shifted, kind: :installed_address }
  }

  last = module.part.channels - 1
  is_resized =
    [last, last + 1].any(channel => plan.changes.has(SignalId { module: module.id, channel }))
  if is_resized { Line { text: "resized", style: styles.shifted } } else { Line { text: "" } }
}

fn voltage_color(parts: Catalog, voltage: Voltage) -> Color {
  var voltages = List<Voltage>()
  for feed in parts.feeds { _ = voltages.push_unique(feed.voltage) }
  index = voltages.find(voltage) else panic("a placed feed is in the catalog")
  voltage_colors[index % voltage_colors.size]
}
