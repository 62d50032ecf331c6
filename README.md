# Controller Rail Planner

This is a terminal program for an engineer who is planning or changing a machine's controller. You
put input and output modules on rails and move them about. The planner inserts the power feeds, gives
each signal its address, and shows which addresses your change would shift. It prints three sheets: a
parts list, a readdressing sheet and an address map.

A plan holds two layouts. The *draft* is the one that you edit. The *installed version* is a record of
how the machine is wired now, which the draft is compared with. Once you've built the draft, you mark
it as installed, and later changes are compared with that.

## A first move

Build the program, and start a new folder, demo, with a sample machine that's already installed:

    stet release -o out/railplan
    out/railplan demo --example

The first module, M1, is selected. Press Space to pick it up, then Down, Right and Right to carry it
along the rail named Filler:

```
 Filler  ███████████░ 144 of 160 mm · 3 feeds
 ╭─FEED──┬─M6────╮╭─FEED──┬─M7────┬◆M1────┬─M8────┬─M9────┬─M10───┬─M11───╮╭───
 │F5-1   │DI4-5V ││F24-10 │DI4    │DI8    │AI2    │AO2    │DO2-H  │DO2-H  ││
 │5VDC   │I0.2   ││24VDC  │I0.6   │I1.2   │IW4    │QW2    │Q6.0   │Q6.2   ││24V›
 │35%    │←I1.2  ││87%    │←I1.6  │←I0.0  │       │       │       │       ││50%
 ┕━━━━━━━┷━━━━━━━┙┕━━━━━━━┷━━━━━━━┷━━━━━━━┷━━━━━━━┷━━━━━━━┷━━━━━━━┷━━━━━━━┙┕━━━
```

Each box holds a feed, with its load, and the modules that it supplies. A module shows its first
address, and after `←` the installed one. Press Space to put M1 down, and `q` to quit. Then print the
signals that need new addresses in the controller's software:

    out/railplan demo --print readdressing

```
READDRESSING SHEET

Signals: 18 readdressed.

Module  Part    Rail          Slot  Channel  Old   New   Signal
M4      DI2-AC  Main cabinet     3        1  I1.0  I0.0  Mains present
M4      DI2-AC  Main cabinet     3        2  I1.1  I0.1
M6      DI4-5V  Filler           1        1  I1.2  I0.2  Encoder A
M6      DI4-5V  Filler           1        2  I1.3  I0.3  Encoder B
M6      DI4-5V  Filler           1        3  I1.4  I0.4
M6      DI4-5V  Filler           1        4  I1.5  I0.5
M7      DI4     Filler           2        1  I1.6  I0.6  Bottle present
M7      DI4     Filler           2        2  I1.7  I0.7  Cap present
M7      DI4     Filler           2        3  I2.0  I1.0
M7      DI4     Filler           2        4  I2.1  I1.1
M1      DI8     Filler           3        1  I0.0  I1.2  Start
M1      DI8     Filler           3        2  I0.1  I1.3  Stop
M1      DI8     Filler           3        3  I0.2  I1.4  Guard closed
M1      DI8     Filler           3        4  I0.3  I1.5  Air pressure OK
M1      DI8     Filler           3        5  I0.4  I1.6
M1      DI8     Filler           3        6  I0.5  I1.7
M1      DI8     Filler           3        7  I0.6  I2.0
M1      DI8     Filler           3        8  I0.7  I2.1
```

`--print parts` and `--print addresses` print the other two sheets. For a machine of your own, run
`out/railplan mill`, which opens the folder mill, or starts it empty and with nothing installed.

## Keys

| Key | What it does |
|-|-|
| Arrows or `h` `j` `k` `l`, Home, End | Select a module, or move the one that you're carrying |
| Space | Pick a module up, and put it down. Esc puts it back |
| `a`, `x` or Delete | Add a module to the right of this one, remove this one |
| Enter | List and name its signals |
| `n`, `e`, `X`, `[` `]` | Add a rail, edit its name, length and starts, remove it, move it up or down |
| `F` | Fix every rail's starts at its first addresses |
| `u`, `U` | Undo, redo |
| `I` | Mark this layout as the installed version |
| `R` | Go back to the installed version |
| `p`, `r`, `m` | Read the parts list, the readdressing sheet or the address map |
| `w` | Write all three to the folder |
| `?`, `q` | List the keys, quit |

In a field, Alt with `b`, `f`, Left or Right moves by a word, and with Backspace or `d` it deletes one.
Otherwise Alt with a key does nothing. A terminal sends Alt as an Esc before the key, so an Esc that's
followed within 50 ms by another key counts as Alt. For the same reason, a key that comes within 50 ms
of Alt with Esc, `[`, `]`, `_`, `O` or `P` may be lost, or be read as another, such as an arrow.

## Saving

Each change is saved at once, in the folder's plan.json. The sheets go in parts.txt,
readdressing.txt and addresses.txt. The editor checks plan.json every 2 seconds, and when you quit. If
another program has changed it, the editor says "Not saved" and leaves that file alone. Move it away
to have yours saved, or quit to have yours printed, with an exit code of 1.

**Don't close the terminal's window while it says "Not saved".** There's then nowhere to print your
plan, so what's unsaved is lost.

## Going back

When a change is called off, `R` and then `y` give the draft the installed version's rails, with
their order, names, lengths and starts, and its modules, with their numbers and slots. Any that you've
added since are dropped. A module that's still in the draft keeps its signals' names, and one that
comes back has those that it was marked with. One `u` undoes it all.

`R` doesn't ask, and says why, if the draft is already as installed, if nothing is installed, or if
the catalog no longer has an installed module's part. In that case, put the part back in catalog.csv
and open the folder again.

The draft still follows today's catalog and rule for feeds. If either has changed since the mark,
the sheets may have something to readdress or order even after `R`.

## Addresses and starts

Inputs and outputs are addressed separately, in bytes that count from 0. A digital signal takes a bit,
such as I1.2 or Q1.2, and an analog one takes a word of two bytes, such as IW4 or QW4.

To leave a rail room to grow, give the next one a start. The rail form's "Inputs from" and "Outputs
from" are each blank, or a byte from 0 to 9999 with an optional bit from 0 to 7, such as `32` or
`1.2`. Starts move with their rail, and show in its heading.

- A rail with a start begins a *block*. A rail without one continues the block of the rail above,
  and the top rail without one begins a block at 0.0.
- A block is packed from its start, rail by rail and from left to right. Words begin at even bytes.
- Blocks are laid out in order of their starts. Of equal starts, the upper rail's goes first.
- If the earlier blocks have run past a block's start, the whole block is packed straight after them
  instead. A block with no signals takes no room.

A block is *pushed* if its first address isn't the one that its start alone would give. That's never
refused, and the start stays as you typed it. The heading of the rail that begins the block says so,
as do the title bar, the question after `I` and every sheet:

    WARNING: The inputs of Filler are pushed from I4.0 to I4.2.

`F` sets every rail's starts to its present first addresses, so it changes no address and leaves
nothing pushed. Where a rail has no inputs, or no outputs, that start stays as it was. One `u` undoes
it. If a start would pass 9999.7, `F` changes nothing and says why.

The address map has a row for each rail's inputs, in order of address, and then for its outputs. Free
is the number of unused bits before the next row's first signal.

    Rail          Start  First  Last   Free
    Main cabinet      -  I0.0   I4.1      0
    Filler          4.0  I4.2   IW8       -
    Main cabinet      -  Q0.0   Q1.5     82
    Filler         11.0  QW12   Q16.7     -

Plans that were saved before rails had starts open with blank ones, and the same addresses.

## Feeds

Each rail gets the fewest feeds, and of those placements the one whose feeds take the least width. Of
any that tie, it gets the one whose first feed supplies the most modules, then whose second does, and
so on. Each feed is the narrowest that would do, and of those the one with the lowest rating.

The installed version keeps the catalog, the starts and the feeds that it had when it was marked. The
first release gave each feed as many modules as any could supply, whatever the width, and what it
marked keeps those feeds, since they're in the cabinet. The draft follows today's rule, so the parts
list may show a feed to order though nothing was moved. Once that feed is fitted, mark the layout as
installed again.

## Your own catalog

A new folder gets a made-up catalog, as catalog.csv. Edit or replace it, and open the folder again.
Keep it with plan.json, which isn't opened without it.

    code,description,kind,channels,width_mm,voltage,current_ma
    DI8,8 digital inputs,DI,8,12,24VDC,240
    F24-4,"Feed, 24 V DC, 4 A",feed,,12,24VDC,4000

The kinds are DI, DO, AI, AO and feed. `current_ma` is what a module draws, or a feed's rating.

On a screen of 80 columns or more, the list after `a` shows whole any code that's up to 30 columns
wide, with its width, voltage and draw. A longer code ends in `…`. Descriptions get the room that's
left, so widen the window to read more of them.

The editor doesn't reload the catalog. While catalog.csv differs from the text that it opened with,
or can't be read, `w` writes no sheet and `I` marks nothing, and the screen says so. You can still
edit, and read the previews, which have the old figures.

## What's proved

`stet prove` shows that these hold for every plan, from any catalog.

- **Feeds.** Every module is supplied by the nearest feed on its left, which has its voltage, and no
  feed supplies more than its rating. Each rail has the fewest feeds, and in the draft the least width,
  with ties settled as above. The loads and widths add up.
- **Addresses.** Every channel has the address that the rules for blocks give it, and nothing else has
  one. No two overlap or are written alike. A rail with a start is unaffected by other rails, unless
  the planner finds that it's pushed. A plan with no starts is packed from 0.0.
- **Changes.** The planner finds every signal whose address differs from the installed version, with
  its old and new address, and no others.
- **Editing.** An edit of a module or a rail leaves the other modules on their rails and in their
  order, and a carried module arrives unchanged. No two modules share a number, and a new one doesn't
  get an installed one's. The cursor is always on a module or on an empty rail.
- **Marking and undo.** Marking gives the installed version the draft's feeds and addresses, and no
  other edit changes it. Undo goes back to before the last change, and redo reverses that.
- **Fixing starts** sets them to the rails' first addresses, and changes no address. It's refused just
  when a start would pass 9999.7, and then changes nothing.
- **Going back** gives the draft the rails, modules and names that "Going back" says, in one step to
  undo. It's refused just when the planner finds one of the three reasons, and then changes nothing.
- **Opening.** A plan opens with the rails, starts and modules that its file lists, and its installed
  version comes from that file alone. The editor doesn't open unless it has locked the folder, and has
  read the catalog and any saved plan.
- **Writing.** Files are only written whole, and `--print` writes none. `w` and `I` only act straight
  after catalog.csv is found to match the editor's copy. When the editor closes, it tries a last save,
  and prints a plan if that fails.

## What's only tested

The proofs cover the plan and the editor's commands, but not the keys that give those commands or the
text that shows the result. That a command only comes when it makes sense, such as no removal during
a carry, is checked as the program runs. `stet test --scripts` tests the rest.

- **The sheets.** Every word of all three, with their warnings, is compared with a plain model after
  generated edits. That covers what `F` and `R` leave to readdress, order or warn of.
- **Saving.** Tests check that it's your plan that is saved or printed, that it opens again with its
  signals' names, and that a damaged file or another program's is left alone. They include kills, power
  cuts and a failing disk. One gap remains: another program's change goes unseen if it comes in the
  instant between a save's last look at the old file and its replacing that file.
- **Older plans.** A project that the first release saved has to open with the same installed
  addresses and feeds, even after it's saved again.
- **The catalog.** Tests read good and bad ones, and check that `w` and `I` work just while
  catalog.csv has the text that the editor opened with.
- **The screen and the keys.** Examples and random keys try the lanes, the forms, Alt and the reasons
  for refusals. Generated screens check that no part of a number or a code passes for the whole.
- **Size.** The built program is run on 10,000 modules, and on 9,999 rails with starts. Undo is run
  within a limit on memory.

## Where things are

NOTES.md has the rules that must always hold, and the finer ones that this page leaves out. In src/,
the rule for feeds is in power.stet, the rule for addresses in blocks.stet, the commands in editor.stet
and saving in project.stet. A module's tests are beside it, and the model is plain.tests. Tests that
type keys have a file for each subject in src/feature_tests/, with their helpers in its support/.
