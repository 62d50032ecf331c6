// The state of the interface.
import unicode
import extra/tui
import ./editor { Editor }
import ./reverting
import ./sheets { Sheet }
import ./starts { Start, Starts }
import ./units { Millimeters, Tenths, short }

pub type Dialog = add_module | signals | new_rail | edit_rail | install | revert | help

// What main does for the view, provided that catalog.csv hasn't changed. If it has, the notice
// starts with `refusal`.
pub table Request      | refusal: Str {
  write_sheets         | "Not written"
  mark_installed       | "Not marked"
  check_before_marking | "Can't mark it"
}

// A sheet that's shown in place of the lanes. `columns` is the width of its longest line.
pub data Preview { sheet: Sheet, lines: Frozen<List<Text>>, columns: Size, first_column: Size = 0 }

pub data RailForm {
  name: Text = "",
  length: Text = "",
  inputs_from: Text = "",
  outputs_from: Text = "",
  problem: Text = "",
}

// `name` is what has been typed for that channel of the selected module.
pub data SignalForm { channel: Size = 0, name: Text = "" }

pub data App {
  title: Text,
  editor: Editor,
  dialog: Dialog? = none,
  preview: Preview? = none,
  // The view has no files, so it sets this and main carries it out before the next key.
  request: Request? = none,
  rail_form: RailForm = RailForm {},
  signal_form: SignalForm = SignalForm {},
  // This is shown until the next key.
  notice: Text = "",
  // This stays until a save has worked.
  save_problem: Text? = none,
  // The catalog opens at the part that was added last, since a rail often has several alike.
  chosen_part: Size = 0,
  // How wide each column of that list needs to be.
  part_widths: List<Size> = [],
}

pub fn App.open_preview(edit self, sheet: Sheet) {
  lines = sheet.render(@editor.plan).lines().map(line => " {line}")
  columns = lines.map(line => tui.display_width(line)).max() else panic("a sheet has a title")
  @preview = Preview { sheet, lines: Frozen.of(lines), columns }
}

pub fn App.open_signal(edit self, channel: Size) {
  module = @editor.selected() else panic("signals are only opened on a module")
  @signal_form = SignalForm { channel, name: module.signal_name(channel) }
  @dialog = :signals
}

pub fn App.keep_signal_name(edit self) {
  @editor.name_signal(@signal_form.channel, unicode.trim(@signal_form.name))
}

// Goes on to the next signal, or closes the list after the last.
pub fn App.submit_signal_name(edit self) {
  @keep_signal_name()
  next = @signal_form.channel + 1
  if @editor.selected()?.part.channels == next { @dialog = none } else { @open_signal(next) }
}

pub fn App.ask_to_revert(edit self) {
  if reverting.refusal(@editor.plan) is some(refusal) {
    @notice = refusal.message()
  } else {
    @dialog = :revert
  }
}

pub fn App.open_new_rail(edit self) {
  rails = @editor.rails()
  var number = rails.size + 1
  while rails.any(rail => rail.name == "Rail {number}") { number += 1 }
  @rail_form = RailForm { name: "Rail {number}", length: short(rails[@editor.cursor.rail].length) }
  @dialog = :new_rail
}

pub fn App.open_edit_rail(edit self) {
  rail = @editor.rails()[@editor.cursor.rail]
  @rail_form = RailForm {
    name: rail.name,
    length: short(rail.length),
    inputs_from: rail.starts.inputs?.label() else "",
    outputs_from: rail.starts.outputs?.label() else "",
  }

  @dialog = :edit_rail
}

// The sheets tell rails apart by name alone, so two can't have the same one.
pub fn App.submit_rail_form(edit self) {
  name = copy unicode.trim(@rail_form.name)
  if name.is_empty() { return @rail_form.refuse("A rail needs a name.") }

  is_new = @dialog == :new_rail
  for index, rail in @editor.rails() {
    if unicode.nfc(rail.name) == unicode.nfc(name) and (is_new or index != @editor.cursor.rail) {
      return @rail_form.refuse("Another rail has that name.")
    }
  }

  length = read_length(@rail_form.length)
    else return @rail_form.refuse("Give 0.1 to 100000 mm, to one decimal place.")
  starts = @rail_form.starts() catch e {
    return @rail_form.refuse(
      "{e.field} must be blank, or a byte from 0 to 9999 with an optional bit from 0 to 7, such as 32 or 1.2."
    )
  }

  if is_new {
    @editor.add_rail(name, length, starts)
  } else {
    @editor.edit_rail(name, length, starts)
  }

  @dialog = none
}

fn RailForm.refuse(edit self, problem: Str) { @problem = problem }

fn read_length(text: Str) -> Millimeters? { Millimeters.of(try Tenths.read(text.trim())) }

data InvalidStart { field: Text }

fn RailForm.starts(self) -> Starts {
  Starts {
    inputs: read_start("Inputs from", @inputs_from),
    outputs: read_start("Outputs from", @outputs_from),
  }
}

fn read_start(field: Str, text: Str) -> Start? {
  if text.is_blank() { return none }
  start = Start.read(text.trim()) else fail InvalidStart { field }
  start
}
