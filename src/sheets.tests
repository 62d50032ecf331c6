import ./catalog { Catalog }
import ./helpers { at, installed_plan, layout_of, starts_of, uninstalled_plan }
import ./units { Millimeters }

// M1 has moved to the second rail, M2 has gone and M5 is new.
fn reworked() -> Plan {
  before = installed_plan("DI2-AC DO2-H | AI2 AO2")
  var draft = copy before.draft.layout.value
  draft.name_signal(at(0, 0), 1, "Mains present")
  draft.move_module(at(0, 0), at(1, 1))
  draft.remove_module(at(0, 0))
  draft.add_module(at(0, 0), 5, "DO2-AC")
  before.with_draft(draft)
}

test "the parts list has the quantities, and each rail in order" {
  expect Sheet.parts.render(reworked()) == """
    PARTS LIST

    Part    Needed  Installed  To order  Description
    DO2-H        0          1         -  2 high-current outputs
    AI2          1          1         -  2 analog inputs, 4-20 mA
    AO2          1          1         -  2 analog outputs, 0-10 V
    DI2-AC       1          1         -  2 mains inputs
    DO2-AC       1          0         1  2 mains relay outputs
    F24-4        2          2         -  Feed, 24 V DC, 4 A
    F230-6       2          1         1  Feed, 230 V AC, 6 A

    R1: 48 of 300 mm
      feed    F230-6  2 of 6 A at 230VAC
      slot 1  DO2-AC  M5

    R2: 84 of 300 mm
      feed    F24-4   0.09 of 4 A at 24VDC
      slot 1  AI2     M3
      feed    F230-6  0.02 of 6 A at 230VAC
      slot 2  DI2-AC  M1
      feed    F24-4   0.16 of 4 A at 24VDC
      slot 3  AO2     M4

    """
}

test "the readdressing sheet has the signals that are shifted, new or removed" {
  expect Sheet.readdressing.render(reworked()) == """
    READDRESSING SHEET

    Signals: 4 readdressed, 2 new, 2 removed.

    Module  Part    Rail  Slot  Channel  Old    New        Signal
    M5      DO2-AC  R1       1        1  (new)  Q0.0
    M5      DO2-AC  R1       1        2  (new)  Q0.1
    M3      AI2     R2       1        1  IW2    IW0
    M3      AI2     R2       1        2  IW4    IW2
    M1      DI2-AC  R2       2        1  I0.0   I4.0
    M1      DI2-AC  R2       2        2  I0.1   I4.1       Mains present
    M2      DO2-H   R1       2        1  Q0.0   (removed)
    M2      DO2-H   R1       2        2  Q0.1   (removed)

    """
}

test "the address map has each rail's inputs in order of address, and then the outputs" {
  var draft = layout_of("DI4 AO2 | DI4 | DO4 | DI8 AI2")
  draft.set_starts(0, starts_of("10"))
  draft.set_starts(2, starts_of("", "32"))
  draft.set_starts(3, starts_of("1.2"))
  expect Sheet.addresses.render(uninstalled_plan(draft)) == """
    ADDRESS MAP

    Rail  Start  First  Last   Free
    R4      1.2  I1.2   IW6      16
    R1     10.0  I10.0  I10.3     0
    R2        -  I10.4  I10.7     -
    R1        -  QW0    QW2     224
    R3     32.0  Q32.0  Q32.3     -

    """
}

test "a sheet with no changes says so" {
  expect Sheet.readdressing.render(installed_plan("DI8"))
    == "READDRESSING SHEET\n\nSignals: addresses as installed.\n"
  expect Sheet.parts.render(Plan.blank(Catalog.made_up())).ends_with("Rail 1: 0 of 300 mm\n")
}

test "every sheet warns of an overfilled rail, and prints no control characters" {
  var draft = layout_of("DI8 DI8")
  draft.edit_rail(0, "Door\x1b", 30)
  text = each(Sheet.all).render(uninstalled_plan(draft))
  expect text.contains("WARNING: Door\u{fffd} is overfilled by 6 mm.") and not text.contains("\x1b")
}

test "every sheet has a line for each push, after the overfilled rails and in order of address" {
  var draft = layout_of("DI16 DO8 | DI4 DO4 | | AI2")
  draft.set_starts(1, starts_of("1.4", "0.4"))
  draft.set_starts(2, starts_of("0"))
  draft.edit_rail(2, "Door\x1b", 300)
  draft.edit_rail(3, "R4", 20)
  expect each(Sheet.all).render(uninstalled_plan(draft)).contains("""
    WARNING: R4 is overfilled by 4 mm.

    WARNING: The inputs of Door\u{fffd} are pushed from IW0 to IW2.

    WARNING: The inputs of R2 are pushed from I1.4 to I6.0.

    WARNING: The outputs of R2 are pushed from Q0.4 to Q1.0.

    """)
}

// Returns the parts list for one rail of this length.
fn parts_list_for(codes: Str, length: Millimeters, catalog_csv: Str = catalog.made_up_csv) -> Text {
  var draft = layout_of(codes, Catalog.read(catalog_csv))
  draft.edit_rail(0, "R1", length)
  Sheet.parts.render(uninstalled_plan(draft))
}

test "a rail that fits with a narrower feed isn't called overfilled" {
  list = parts_list_for("DO2-H DO8 DO8 DO4", 90)
  expect not list.contains("WARNING")
  expect list.ends_with("""
    R1: 84 of 90 mm
      feed    F24-4   4 of 4 A at 24VDC
      slot 1  DO2-H   M1
      feed    F24-10  8.4 of 10 A at 24VDC
      slot 2  DO8     M2
      slot 3  DO8     M3
      slot 4  DO4     M4

    """)
}

test "of two placements that are as narrow, the one whose first feed supplies more is used" {
  expect parts_list_for("DO2-H DO2-H DO2-H DO8 DO8 DO4", 160).ends_with("""
    R1: 132 of 160 mm
      feed    F24-10  8 of 10 A at 24VDC
      slot 1  DO2-H   M1
      slot 2  DO2-H   M2
      feed    F24-4   4 of 4 A at 24VDC
      slot 3  DO2-H   M3
      feed    F24-10  8.4 of 10 A at 24VDC
      slot 4  DO8     M4
      slot 5  DO8     M5
      slot 6  DO4     M6

    """)
}

test "the fewest feeds are used, even where more would be narrower" {
  wider = catalog.made_up_csv.replace("24,24VDC,10000", "30,24VDC,10000")
  expect parts_list_for("DO2-H DO2-H", 160, wider).ends_with("""
    R1: 54 of 160 mm
      feed    F24-10  8 of 10 A at 24VDC
      slot 1  DO2-H   M1
      slot 2  DO2-H   M2

    """)
}
