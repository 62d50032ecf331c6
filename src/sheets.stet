// The documents that the planner prints, as plain text.
import printf
import unicode
import ./addressing { Address, Change, SignalId, label_or }
import ./areas { Area }
import ./blocks
import ./layout { Rail }
import ./plan { Fitting, Plan, Survey }
import ./pushes
import ./units { amps, short }

pub table Sheet | title: Str {
  parts         | "Parts list"
  readdressing  | "Readdressing sheet"
  addresses     | "Address map"
}

pub fn Sheet.render(self, plan: Plan) -> Text {
  body = match self {
    :parts => parts_list(plan)
    :readdressing => readdressing_sheet(plan)
    :addresses => address_map(plan.draft.value)
  }

  "{@title.upper_ascii()}\n\n{warnings(plan.draft.value)}{body}"
}

fn warnings(survey: Survey) -> Text {
  var text = ""
  for index, rail in survey.layout.rails {
    if survey.overhang(index) is some(excess) {
      text.add("WARNING: {printable_name(rail)} is overfilled by {short(excess)} mm.\n\n")
    }
  }

  for push in pushes.all(survey) {
    text.add("WARNING: {push.sentence(printable_name(survey.layout.rails[push.rail]))}\n\n")
  }

  text
}

fn printable_name(rail: Rail) -> Text { printf.replace_control_chars(rail.name) }

fn parts_list(plan: Plan) -> Text {
  var text = quantity_table(plan)
  for index, rail in plan.draft.layout.rails {
    text.add("\n" + assembly_table(rail, plan.draft.fittings[index]))
  }

  text
}

// Counts the modules and feeds by their codes.
fn quantities(survey: Survey) -> Map<Text, Int> {
  var counts = Map<Text, Int>()
  for rail in survey.layout.rails {
    for module in rail.modules { counts.increment(module.part.code) }
  }

  for fitting in survey.fittings {
    for group in fitting.groups { counts.increment(group.feed.code) }
  }

  counts
}

// Every code's description, in the catalog's order. An installed part may have left the catalog.
fn descriptions(plan: Plan) -> Map<Text, Text> {
  var known = Map<Text, Text>()
  for source in [plan.draft.layout.catalog, plan.installed.layout.catalog] {
    for part in source.parts { _ = known.get_or_insert(part.code, part.description) }
    for feed in source.feeds { _ = known.get_or_insert(feed.code, feed.description) }
  }

  known
}

fn quantity_table(plan: Plan) -> Text {
  needed = quantities(plan.draft.value)
  installed = quantities(plan.installed.value)
  var rows: List<List<Text>> = [["Part", "Needed", "Installed", "To order", "Description"]]
  for code, description in descriptions(plan) {
    (need, have) = (needed.get(code) else 0, installed.get(code) else 0)
    if need == 0 and have == 0 { continue }
    rows.push([
      code,
      "{need}",
      "{have}",
      if need > have { "{need - have}" } else { "-" },
      description,
    ])
  }

  unicode.format_table(rows, [:left, :right, :right, :right])
}

// Lists what goes on a rail, from left to right.
fn assembly_table(rail: Rail, fitting: Fitting) -> Text {
  var rows = List<List<Text>>()
  for group in fitting.groups {
    load = "{amps(group.load)} of {amps(group.feed.rating)} A at {group.feed.voltage.label()}"
    rows.push(["", "feed", group.feed.code, load])
    for slot in group.start..group.end {
      module = rail.modules[slot]
      rows.push(["", "slot {slot + 1}", module.part.code, module.tag()])
    }
  }

  heading = "{printable_name(rail)}: {short(fitting.width)} of {short(rail.length)} mm"
  "{heading}\n{unicode.format_table(rows, [])}"
}

fn readdressing_sheet(plan: Plan) -> Text {
  var rows: List<List<Text>> = [
    ["Module", "Part", "Rail", "Slot", "Channel", "Old", "New", "Signal"],
  ]
  for signal, change in plan.changes.value { rows.push(change_row(plan, signal, change)) }

  heading = "Signals: {plan.summary()}.\n"
  if plan.changes.is_empty() { return heading }
  "{heading}\n{unicode.format_table(rows, [:left, :left, :left, :right, :right])}"
}

fn change_row(plan: Plan, signal: SignalId, change: Change) -> List<Text> {
  (rail, slot) = plan.locate(signal.module, change)
  module = rail.modules[slot]
  [
    module.tag(),
    module.part.code,
    rail.name,
    "{slot + 1}",
    "{signal.channel + 1}",
    label_or(change.was, "(new)"),
    label_or(change.now, "(removed)"),
    module.signal_name(signal.channel),
  ]
}

fn address_map(survey: Survey) -> Text {
  var rows: List<List<Text>> = [["Rail", "Start", "First", "Last", "Free"]]
  for area in Area.all {
    spans = rail_spans(survey, area)
    for index, span in spans {
      rail = survey.layout.rails[span.rail]
      end = span.last.bit + blocks.signal_bits(span.last.kind)
      rows.push([
        rail.name,
        rail.starts.of_area(area)?.label() else "-",
        span.first.label(),
        span.last.label(),
        if spans.get(index + 1) is some(next) { "{next.first.bit - end}" } else { "-" },
      ])
    }
  }

  unicode.format_table(rows, [:left, :right, :left, :left, :right])
}

// A rail's inputs, or its outputs.
data Span { rail: Size, first: Address, last: Address }

// They're in order of address, and a rail that has no signals in this area is left out.
fn rail_spans(survey: Survey, area: Area) -> List<Span> {
  var spans = List<Span>()
  for rail in 0..survey.layout.rails.size {
    first = survey.first_address(rail, area) else continue
    last = survey.last_address(rail, area) else panic("it has a first")
    spans.push(Span { rail, first, last })
  }

  spans.sorted_by(span => span.first.bit)
}
