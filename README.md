# Controller Rail Planner

A lane editor for plug-in control modules. You put input and output modules on rails and move them
about. The planner inserts the power feeds, assigns the signal addresses and compares them with the
installed version. It prints a parts list, a readdressing sheet and an address map.

```
 Filler  ███████████░ 144 of 160 mm · 3 feeds
 ╭─FEED──┬─M6────╮╭─FEED──┬─M7────┬◆M1────┬─M8────┬─M9────┬─M10───┬─M11───╮╭───
 │F5-1   │DI4-5V ││F24-10 │DI4    │DI8    │AI2    │AO2    │DO2-H  │DO2-H  ││
 │5VDC   │I0.2   ││24VDC  │I0.6   │I1.2   │IW4    │QW2    │Q6.0   │Q6.2   ││24V›
 │35%    │←I1.2  ││87%    │←I1.6  │←I0.0  │       │       │       │       ││50%
 ┕━━━━━━━┷━━━━━━━┙┕━━━━━━━┷━━━━━━━┷━━━━━━━┷━━━━━━━┷━━━━━━━┷━━━━━━━┷━━━━━━━┙┕━━━
```

Each box holds a feed, with its load, and the modules that it supplies. A module shows its first
address, and after `←` the installed one.

## Running it

    stet release -o out/railplan                # builds it
    out/railplan demo --example                 # starts the folder demo with a sample machine
    out/railplan demo --print readdressing      # prints a sheet: parts, readdressing or addresses
    out/railplan mill                           # opens the folder mill, or starts it empty

In the sample, press Space, Down, Right, Right and Space to make the move above.

| Key | What it does |
|-|-|
| Arrows or `h` `j` `k` `l`, Home, End | Select a module, or move the one that you're carrying |
| Space | Pick a module up, and put it down. Esc puts it back |
| `a`, `x` or Delete | Add a module to the right of this one, remove this one |
| Enter | List and name its signals |
| `n`, `e`, `X`, `[` `]` | Add a rail, edit its name, length and starts, remove it, move it up or down |
| `F` | Fix every rail's starts at its first addresses |
| `u`, `U` | Undo, redo |
| `I` | Mark this layout as the installed version |
| `R` | Go back to the installed version |
| `p`, `r`, `m` | Read the parts list, the readdressing sheet or the address map |
| `w` | Write all three to the folder |
| `?`, `q` | List the keys, quit |

In a field, Alt with `b`, `f`, Left or Right moves by a word, and with Backspace or `d` it deletes one.
Otherwise Alt with a key does nothing. A terminal sends Alt as an Esc before the key, so an Esc that's
followed within 50 ms by another key counts as Alt. For the same reason, a key that comes within 50 ms
of Alt with Esc, `[`, `]`, `_`, `O` or `P` may be lost, or be read as another, such as an arrow.

Each change is saved at once, in the folder's plan.json. The sheets go in parts.txt,
readdressing.txt and addresses.txt. The editor checks plan.json every 2 seconds, and when you quit. If
another program has changed it, the editor says "Not saved" and leaves that file alone. Move it away
to have yours saved, or quit to have yours printed, with an exit code of 1.

**Don't close the terminal's window while it says "Not saved".** There's then nowhere to print your
plan, so what's unsaved is lost.

## Going back

When a change is called off, `R` and then `y` give the draft the installed version's rails, with
their order, names, lengths and starts, and its modules, with their numbers and slots. Any that you've
added since are dropped. A module that's still in the draft keeps its signals' names, and one that
comes back has those that it was marked with. One `u` undoes it all.

`R` doesn't ask, and says why, if the draft is already as installed, if nothing is installed, or if
the catalog no longer has an installed module's part. In that case, put the part back in catalog.csv
and open the folder again.

The draft still follows today's catalog and rule for feeds. If either has changed since the mark,
the sheets may have something to readdress or order even after `R`.

## Starts

To leave a rail room to grow, give the next one a start. The rail form's "Inputs from" and "Outputs
from" are each blank, or a byte from 0 to 9999 with an optional bit from 0 to 7, such as `32` or
`1.2`. Starts move with their rail, and show in its heading. Inputs and outputs are worked out
separately:

- A rail with a start begins a *block*. A rail without one continues the block of the rail above,
  and the top rail without one begins a block at 0.0.
- A block is packed from its start, rail by rail and from left to right. Words begin at even bytes.
- Blocks are laid out in order of their starts. Of equal starts, the upper rail's goes first.
- If the earlier blocks have run past a block's start, the whole block is packed straight after them
  instead. A block with no signals takes no room.

A block is *pushed* if its first address isn't the one that its start alone would give. That's never
refused, and the start stays as you typed it. The heading of the rail that begins the block says so,
as do the title bar, the question after `I` and every sheet:

    WARNING: The inputs of Filler are pushed from I4.0 to I4.2.

`F` sets every rail's starts to its present first addresses, so it changes no address and leaves
nothing pushed. Where a rail has no inputs, or no outputs, that start stays as it was. One `u` undoes
it. If a start would pass 9999.7, `F` changes nothing and says why.

The address map has a row for each rail's inputs, in order of address, and then for its outputs. Free
is the number of unused bits before the next row's first signal.

    Rail          Start  First  Last   Free
    Main cabinet      -  I0.0   I4.1      0
    Filler          4.0  I4.2   IW8       -
    Main cabinet      -  Q0.0   Q1.5     82
    Filler         11.0  QW12   Q16.7     -

The installed version keeps the starts that it was marked with. Plans that were saved before rails
had starts open with blank ones, and the same addresses.

## Feeds

Each rail gets the fewest feeds, and of those placements the one whose feeds take the least width.

The installed version keeps the feeds that it had when it was marked. The first release didn't look
for the least width, and what it marked keeps its feeds too, since they're in the cabinet. The draft
follows today's rule, so the parts list may show a feed to order though nothing was moved. Once that
feed is fitted, mark the layout as installed again.

## Your own catalog

A new folder gets a made-up catalog, as catalog.csv. Edit or replace it, and open the folder again.
Keep it with plan.json, which isn't opened without it.

    code,description,kind,channels,width_mm,voltage,current_ma
    DI8,8 digital inputs,DI,8,12,24VDC,240
    F24-4,"Feed, 24 V DC, 4 A",feed,,12,24VDC,4000

The kinds are DI, DO, AI, AO and feed. `current_ma` is what a module draws, or a feed's rating.

On a screen of 80 columns or more, the list after `a` shows whole any code that's up to 30 columns
wide, with its width, voltage and draw. A longer code ends in `…`. Descriptions get the room that's
left, so widen the window to read more of them.

The editor doesn't reload the catalog. While catalog.csv differs from the text that it opened with,
or can't be read, `w` writes no sheet and `I` marks nothing, and the screen says so. You can still
edit, and read the previews, which have the old figures.

## What's proved

These hold for every plan that the program works out, from any catalog.

**Feeds and widths** (src/power.stet, src/plan.stet)
- Every module is supplied by one feed from the catalog, which has its voltage, and no feed supplies
  more than its rating. A feed's modules are side by side.
- No placement that keeps those rules and the rail's order has fewer feeds.
- In the draft, none has as few with less width. Of any that tie, the draft has the one whose first
  feed supplies the most modules, then whose second does, and so on.
- Under the first release's rule, each feed has as many modules as any could supply. That an old file
  gets this rule is only tested.
- Each feed is the narrowest that would do, and of those the one with the lowest rating. Its load is
  what its modules draw, and a rail's width is that of its modules and feeds.

**Addresses** (src/addressing.stet, src/pushes.stet, with the rule in src/blocks.stet)
- Every channel of every module has an address of the module's kind, and nothing else has one.
- Each address is the one that its position and the starts give, by the rules for blocks above. Among
  the inputs, and among the outputs, addresses rise along a module's channels, along a rail, from rail
  to rail of a block, and from block to block in order of their starts.
- If no rail has a start, each address is the one that it was before there were starts
  (src/packing.stet).
- A rail with a start has the addresses that this start and its own modules give, whatever is on other
  rails, unless the planner finds that it's pushed. The warnings are only tested: that each push gets
  one, in order and with the right addresses, and that nothing else does.
- Whatever the starts, no two addresses overlap, counting a word as its 16 bits. Each is written as
  I1.2, Q1.2, IW2 or QW2 according to its kind, and no two are written alike.
- The planner finds every signal whose address differs from the installed version, with its old and
  new address, and no others. Printing them on the readdressing sheet is only tested.

**Editing** (src/layout.stet, src/editor.stet, src/fixing.stet, src/reverting.stet)
- No two modules of a layout have the same number, and a new one doesn't get an installed one's.
- Adding, removing or carrying a module, or naming one of its signals, leaves every other module as it
  was, on its rail and in its order. A carried module arrives unchanged, however far it goes.
- Adding, editing, removing or swapping rails leaves every module as it was, on its own rail.
- `F` never changes an address. It sets a rail's start to its first address wherever it has one, and
  changes nothing else about the rails. It's refused just when one of those is past 9999.7, and then
  changes nothing. That it leaves nothing pushed is only tested.
- `R` gives the draft just the installed rails, in their order, with their names, lengths and starts,
  and each has just its installed modules, in their slots. A module that stays keeps its signals' names,
  and one that comes back has its marked ones. Every part is from the draft's catalog. It's one step to
  undo, and leaves the cursor at the start of the top rail. That it leaves nothing to readdress or
  order, given the same catalog and rule for feeds, is only tested.
- `R` is refused just when the draft is already as installed, an installed part has left the catalog,
  or the planner finds nothing installed. It then changes nothing, not even undo and redo. Telling
  whether anything is installed, and which reason is given, are only tested.
- None of those edits changes the installed version, and marking gives it the draft's feeds and
  addresses. Undo goes back to the version before the last change, and redo reverses that.
- The cursor is always on a module or on an empty rail.

**Files** (src/plan_file.stet, src/project.stet, src/main.stet)
- A plan that's opened has the rails, starts and modules that its file lists. Its installed version
  has the catalog and the rule for feeds from that file, whatever catalog.csv now says, and is
  addressed by the rule above. That an older file's starts are read as blank is only tested.
- A saved plan's draft is only worked out from a catalog that was read from a file.
- `w` only writes the sheets, and `I` only marks a version, straight after catalog.csv is found to
  match the editor's copy of it. That the copy is the catalog it opened with is only tested. Redoing a
  mark with `U` doesn't check the catalog.
- Files are only written whole, and `--print` writes none. The editor doesn't open if locking the
  folder has failed, or if a saved plan or its catalog can't be read.
- When the editor closes, even if the terminal failed or you made no edit, it tries a last save, and
  prints a plan if that fails. If there's a text to keep, a save only succeeds by finding that text in
  a file, or by writing one. That the file is plan.json, and that the text or what's printed is your
  plan, are only tested.

## Where the proofs stop

They cover the plan and the editor's commands, and not the keys that call them or the text that
shows the result. They're about calls that return: that a command is only given when it makes sense,
such as no removal during a carry, is checked as the program runs.

The rest is only tested:

- **The sheets.** Every word of all three is compared with a plain model after each of a series of
  generated edits, on the made-up catalog and on generated ones. The edits include reordering rails,
  setting starts, `F`, `R`, undo, and reopening the saved plan with an edited catalog. That covers which
  of two like feeds is used, and that saving keeps the installed version's rule for feeds. Spacing is
  checked by examples.
- **Plans that were saved earlier.** A claim could be changed along with the code, so
  src/first_release/ keeps a project that the first release saved. It has to open with the same
  installed addresses and feeds, even after it's saved again.
- **Saving.** That a saved plan opens again with its signals' names, that a damaged file is refused,
  that another program's changes aren't overwritten, and that each change reaches the disk, with
  kills, power cuts and a failing disk. Generated runs replace, spoil, delete and restore plan.json
  among edits, and check the warning and each way of quitting. One gap remains: a change in the
  instant between a save's last look at the old file and its replacing that file goes unseen.
- **A catalog that changes.** That `w` and `I` work just when catalog.csv has the text that was opened,
  as it's edited, spoiled, removed and put back.
- **The screen, the keys, the rail form and reading the catalog,** by examples and by random keys. Keys
  are tried with Alt in every part of the program. Generated lanes, catalogs and screens check that no
  part of a module's number or a part's code passes for the whole.
- **Size.** The built program is run on 10,000 modules, and on 9,999 rails with starts. Undo is run
  within a limit on memory.
