// Which catalog a folder uses, and what happens when catalog.csv changes.
import server/scenarios { read_file, run_command, write_file }
import ../catalog { Catalog }
import ../helpers { own_catalog }
import ../plan { Plan }
import ../sheets { Sheet }
import ./support/driver { Driver }
import ./support/machine {
  on_machine, open, open_with_two_modules, press, printed, quit, refused, saved_plan, screen,
  written_sheets,
}
import ./support/typing { end, escape, the_move }

test "a new folder gets the made-up catalog" with scenarios {
  on_machine(() => {
    quit(open("mill"))
    expect read_file("mill/catalog.csv") == catalog.made_up_csv
  })
}

test "her own catalog is used, and left as it is" with scenarios {
  on_machine(() => {
    write_file("mill/catalog.csv", own_catalog)
    app = open("mill")
    press(app, "a\ra\r", "M2 X9 Nine inputs")
    expect screen(app).contains("2 feeds")
    quit(app)
    expect read_file("mill/catalog.csv") == own_catalog
  })
}

test "a module that draws nothing still gets a feed of its voltage" {
  own = Catalog.read(
    "code,description,kind,channels,width_mm,voltage,current_ma\nDRY,,DI,1,6,12VAC,0\nREF,,feed,,6,12VAC,0"
  )
  var driver = Driver(Plan.blank(own))
  screen = driver.press("a\ra\r")
  expect screen.contains("│REF    │DRY    │DRY    │") and screen.contains("│0%")
}

test "a plan whose catalog has gone isn't given the made-up one's figures" with scenarios {
  on_machine(() => {
    // Her DI4 draws so much that each needs a feed to itself.
    write_file("mill/catalog.csv", catalog.made_up_csv.replace("24VDC,120", "24VDC,9000"))
    app = open("mill")
    press(app, "a\ra\r", "2 feeds")
    quit(app)

    scenarios.remove_file("mill/catalog.csv")
    expect run_command(each("mill --print parts", "mill"))
      == refused(`"mill/catalog.csv" is missing, and a plan can't be opened without it`)
    expect read_file("mill/catalog.csv") is none
  })
}

test "a channel that leaves the catalog has its name again when it comes back" with scenarios {
  on_machine(() => {
    quit(open("mill --example"))
    write_file("mill/catalog.csv", catalog.made_up_csv.replace("DI,8,", "DI,2,"))
    app = open("mill")
    expect screen(app).contains("12 readdressed, 6 removed")
    press(app, "\r button\r", "Start button")
    press(app, escape, "q quit")
    quit(app)

    write_file("mill/catalog.csv", catalog.made_up_csv)
    expect screen(open("mill")).contains("addresses as installed")
    module = saved_plan().draft.layout.rails[0].modules[0]
    expect [0, 1, 2, 3].map(channel => module.signal_name(channel))
      == ["Start button", "Stop", "Guard closed", "Air pressure OK"]
  })
}

const corrected_catalog: Text = catalog.made_up_csv.replace("24VDC,240", "24VDC,3240")
const reopen_notice = "catalog.csv has changed, so the folder has to be opened again."

test "nothing is written or marked from a catalog that has since been corrected" with scenarios {
  on_machine(() => {
    app = open("mill --example")
    press(app, "w", "Wrote")
    before = written_sheets()
    press(app, "j{end}x", "4 removed")
    write_file("mill/catalog.csv", corrected_catalog)

    for keys in ["w", "Iy"] {
      app.type_text(keys)
      scenarios.wait(1s)
      expect written_sheets() == before and screen(app).contains("4 removed")
      expect screen(app).contains(reopen_notice)
      press(app, "l", "M11 DO2-H")  // Any key clears the notice.
    }

    quit(app)
    press(open("mill"), "w", "Wrote")
    [some(parts), some(readdressing), some(_)] = written_sheets() else panic("all were written")
    expect parts.contains("8.44 of 10 A") and not parts.contains("M12")
    expect readdressing.lines()
        .count(line => line.starts_with("M12") and line.contains("(removed)"))
      == 4
  })
}

test "no sheet is written while the catalog is away" with scenarios {
  on_machine(() => {
    app = open("mill --example")
    scenarios.remove_file("mill/catalog.csv")
    app.type_text(each("w", "pw", "rw", "mw"))
    scenarios.wait(1s)
    expect written_sheets() == [none, none, none] and read_file("mill/catalog.csv") is none
    expect screen(app).contains(reopen_notice)

    write_file("mill/catalog.csv", catalog.made_up_csv)
    press(app, "w", "Wrote")
    expect written_sheets().all(sheet => sheet is not none)
  })
}

test "the sample's map is printed, and written with the other sheets" with scenarios {
  on_machine(() => {
    app = open("mill --example")
    expect printed(:addresses) == [
      "ADDRESS MAP",
      "Rail Start First Last Free",
      "Main cabinet - I0.0 I1.1 0",
      "Filler - I1.2 IW6 -",
      "Main cabinet - Q0.0 Q1.5 2",
      "Filler - QW2 Q6.7 -",
    ]

    write_file("mill/catalog.csv", corrected_catalog)
    press(app, "w", reopen_notice)
    expect written_sheets() == [none, none, none]
    write_file("mill/catalog.csv", catalog.made_up_csv)
    press(app, "w", "Wrote")
    expect read_file("mill/addresses.txt") == run_command("mill --print addresses").stdout
  })
}

test "a mark that was undone can be redone, though the catalog has changed" with scenarios {
  on_machine(() => {
    app = open("mill --example")
    press(app, the_move + "Iyu", "18 readdressed")
    write_file("mill/catalog.csv", catalog.made_up_csv + "\n")
    press(app, "I", "Can't mark it")
    press(app, "y", "Not marked")
    expect screen(app).contains("18 readdressed")
    press(app, "U", "addresses as installed")
    press(app, "w", "Not written")
  })
}

// What another program can leave in catalog.csv. `respaced` has the same figures in other text.
type CatalogFile = as_opened | corrected | respaced | not_text | missing

fn CatalogFile.put(self) {
  path: Text = "mill/catalog.csv"
  match self {
    :as_opened => write_file(path, catalog.made_up_csv)
    :corrected => write_file(path, corrected_catalog)
    :respaced => write_file(path, catalog.made_up_csv.replace(",DI,", ", DI,"))
    :not_text => write_file(path, List.filled(2, u8(0xff)))
    :missing => scenarios.remove_file(path)
  }
}

// The keys that lead up to writing or marking, the one that does it, and those back to the lanes.
table Attempt       | first: Str | key: Str | last: Str {
  from_lanes        | ""         | "w"      | ""
  from_parts        | "p"        | "w"      | "q"
  from_readdressing | "r"        | "w"      | "q"
  from_addresses    | "m"        | "w"      | "q"
  mark              | "I"        | "y"      | ""
}

// The file is `early` as the attempt starts, and `late` when its key is pressed.
data Round { attempt: Attempt, early: CatalogFile, late: CatalogFile }
type Rounds = List<Round> where it.size <= 6

test "w and I work just when the catalog has the text that was opened" (
  is_new: Bool,
  rounds: Rounds,
) with scenarios {
  set_time_limit(120s)
  on_machine(() => {
    if not is_new { quit(open_with_two_modules()) }
    app = open("mill")
    var count = if is_new { 0 } else { 2 }, installed = 0, sheets = written_sheets()
    for round in rounds {
      round.early.put()
      count += 1
      press(app, "a\r", "M{count} DI4")
      app.type_text(round.attempt.first)
      scenarios.wait(1s)
      expect screen(app).contains(reopen_notice)
        == (round.attempt is :mark and round.early is not :as_opened)
      round.late.put()
      app.type_text(round.attempt.key)
      scenarios.wait(1s)

      saved = saved_plan()
      if round.late is :as_opened {
        if round.attempt is :mark {
          installed = count
        } else {
          sheets = Sheet.all.map(sheet => some(sheet.render(saved)))
        }
      }

      expect written_sheets() == sheets and saved.installed.layout.highest_id() == installed
      expect saved.draft.layout.highest_id() == count
      expect screen(app).contains(reopen_notice) == (round.late is not :as_opened)
      app.type_text(round.attempt.last)
    }
  })
}
