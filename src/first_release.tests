// The folder first_release/ is a project that the first release saved. Its machine is wired as
// these tests say, whatever a later release would choose. So if a change to how addresses or feeds
// are assigned makes one fail, keep the old rule for such plans, and don't edit the test or the
// files.
import ./catalog { Catalog }
import ./helpers { tags }
import ./plan { Plan, Survey }
import ./plan_file
import ./sheets { Sheet }
import ./starts { Starts }

const saved_plan: Str = embed "first_release/plan.json"
const saved_catalog: Str = embed "first_release/catalog.csv"

// Saving an old plan again mustn't put it under a newer rule either.
fn open(is_saved_again: Bool) -> Plan {
  parts = Catalog.read(saved_catalog)
  opened = plan_file.decode(saved_plan, parts)
  if is_saved_again { plan_file.decode(plan_file.encode(opened), parts) } else { opened }
}

test "an old plan keeps its installed addresses" {
  installed = open(each(false, true)).installed
  var labels = Map<Int, List<Text>>()
  for signal, address in installed.addresses {
    edit channels = labels.get_or_insert(signal.module, [])
    expect signal.channel == channels.size
    channels.push(address.label())
  }

  expect labels.map((id, channels) => "M{id} {channels.join(" ")}") == [
    "M7 I0.0 I0.1 I0.2",
    "M2 IW2",
    "M9 Q0.0 Q0.1 Q0.2 Q0.3 Q0.4 Q0.5 Q0.6 Q0.7 Q1.0",
    "M1 I4.0 I4.1 I4.2",
    "M4 I4.3 I4.4 I4.5",
    "M3 QW2 QW4",
    "M8 IW6",
    "M5 I8.0 I8.1 I8.2",
    "M6 Q6.0 Q6.1 Q6.2 Q6.3 Q6.4 Q6.5 Q6.6 Q6.7 Q7.0",
  ]
}

test "an old plan's starts are blank" {
  opened = open(each(false, true))
  expect each(opened.draft, opened.installed).layout.rails.all(rail => rail.starts == Starts {})
}

test "a plan that was marked with starts keeps its addresses too" {
  starts = `"inputs_from": {"byte": 1, "bit": 3}, "outputs_from": {"byte": 11, "bit": 0},`
  marked = saved_plan.replace(`"name": "Press",`, `"name": "Press", ` + starts)
  installed = plan_file.decode(marked, Catalog.read(saved_catalog)).installed
  firsts = installed.addresses.filter_map((signal, address) => {
    if signal.channel == 0 { "M{signal.module} {address.label()}" } else { none }
  })

  expect firsts.join(", ")
    == "M7 I1.3, M2 IW2, M9 Q11.0, M1 I4.0, M4 I4.3, M3 QW14, M8 IW6, M5 I8.0, M6 Q18.0"
}

fn feeds(survey: Survey) -> List<Text> {
  survey.fittings.map(fitting => {
    fitting.groups.map(group => "{group.feed.code} {group.start}..{group.end}").join(", ")
  })
}

test "an old plan keeps its installed feeds" {
  rails = feeds(open(each(false, true)).installed.value)
  expect rails == ["WEAK 0..2, AC 2..3, WEAK 3..4", "", "WIDE 0..3, WEAK 3..4, AC 4..5"]
}

test "a plan that was marked under the rule of least width keeps its feeds too" {
  marked = saved_plan.replace(`"installed": {`, `"installed": { "feed_rule": "least_width",`)
  rails = feeds(plan_file.decode(marked, Catalog.read(saved_catalog)).installed.value)
  expect rails == ["WEAK 0..2, AC 2..3, WEAK 3..4", "", "WEAK 0..2, WEAK 2..4, AC 4..5"]
}

test "an old plan keeps its draft, and the names of its signals" {
  opened = open(each(false, true))
  expect tags(opened.draft.layout.value) == "M2 M7 M9 M1 |  | M4 M3 M8 M5 M6"
  expect Sheet.readdressing.render(opened)
    .contains("M7      DI3   Press     2        2  I0.1  I2.1  Guard closed\n")
}
