# Notes

## Open questions about the spec
None.

## Rules that must always hold
1. Every module draws from the nearest feed on its left, which has the module's voltage. No feed
   supplies more than its rating.
2. Each rail gets the fewest feeds that its order permits. In the draft, no placement that keeps the
   order, the ratings and the voltages has as few with less width.
3. Every signal has an address of its module's kind, which follows from its position and the rails'
   starts, and nothing else has one. Whatever the starts, no two overlap or are written alike.
4. A rail with a start has the addresses that this start and its own modules give, whatever is on
   other rails, unless the screen and every sheet say that it's pushed.
5. Every address that differs from the installed version is on the readdressing sheet, and no other.
6. Moving a module never loses it or copies it, and no edit of a module or a rail changes the other
   modules or their order on their rails.
7. My plan is never lost or half written: when I quit, it's in plan.json or is printed, whatever another
   program did to that file. A file that can't be read is left alone, and so is one that another
   program has changed since the editor loaded or saved it.
8. A saved plan's installed addresses and feeds stay as they were when it was marked, in every later
   release. They're worked out again from its layout, so a new rule for either has to keep the old
   one for existing plans.
9. The editor never writes a sheet, or marks a version as installed, from a catalog that had already
   been changed.
10. `F` never changes an address.
11. After `R` and `y`, each installed module is on its installed rail and in its slot, and the draft
    has no others. It's never half done, and one `u` brings back the whole draft that I had. It never
    changes the installed version, or the signal names of a module that stays in the draft.
12. The cursor is always on a module or on an empty rail.
13. What I type in a field is never run as commands because I pressed Alt with a key.
14. The screen never shows part of a module's number or a part's code as if it were the whole.

## Other rules

### Rails and modules
- A plan always has a rail. `X` only removes an empty one, and the form gives no two the same name.
  A hand-edited plan with two rails of one name is opened, and its sheets don't tell them apart.
- An overfilled rail isn't refused, and a rail's length plays no part in placing its feeds. The screen
  and every sheet warn of it until it's put right.
- Each rail starts with a feed of its own. Feeds take up width, but have no slot or address. Of feeds
  that are alike in width and rating, the first in the catalog is used.
- A start's bit is one digit, and spaces around a start are ignored. The form shows `4` again as `4.0`.
- Bits that are skipped to begin a word at an even byte aren't used.
- A new module's number is one more than the highest in the draft or the installed version.
- Undo lasts until the editor quits. An `F` that finds every start already set leaves nothing to undo.

### The installed version
- A signal is known by its module's number and its channel. A module that's removed and added again
  is a new one, and is listed as removed and new even if its addresses are the same.
- A marked layout with no modules counts as nothing installed. While nothing is, the readdressing sheet
  lists every signal as new.
- If parts have left the catalog, `R` names the first installed module that needs one.
- If a hand-edited draft gives a module's number another part, `R` gives it its installed part back,
  with the draft's names.

### The catalog
- A catalog is refused if it has no modules, a code twice, or a module that none of its feeds can
  supply. A plan isn't opened while it uses a part that the catalog lacks.
- A module has 1 to 1,024 channels and a number up to 999,999. A current is 0 to 1,000,000 mA. Widths,
  lengths and volts are 0.1 to 100,000, to one decimal place.
- AC and DC are different voltages, so a catalog has to say which.
- A module that has gained or lost channels is marked "resized". A lost channel has its name again if
  it comes back.
- catalog.csv is checked once for all three sheets. `I` warns of a change but still asks, and the check
  at `y` decides. Redoing a mark with `U` doesn't check it.

### The screen and the sheets
- Slots and channels count from 1.
- A removed signal is listed with the name that it had when installed, if any, and so is its rail.
- The parts list's "To order" is what's needed less what's installed.
- A push names the rail that begins the block, even if the block's first signal is on a later one.
  The title bar counts inputs and outputs apart, and the question after `I` names the first push.
- A heading that has no room for its starts drops its gauge, then its width and count of feeds, and
  then the end of the rail's name.
- A lane leaves out an address, a module's number, or a module's or feed's code that either edge of the
  screen would cut. The `←` before a long installed address takes the place of the module's left border.
- The rows beside an open box are blank, and a row of the panel that's too long ends in `…`.
- A preview scrolls right only until the end of the sheet's longest line is in view. While it's
  scrolled sideways, each line begins with `‹`.

### Saving and the folder
- A module that's being carried isn't saved until it's put down. A signal's name isn't saved until
  its row is left, so Ctrl-C drops one that's being typed.
- If a save fails, the screen says so and it's tried again every 2 seconds. If it still fails at the
  end, the plan is printed and the program exits with 1, or by the signal that stopped it.
- After another program's change, saves also work again once plan.json has my text back. If the file
  goes missing, a plan that I haven't edited is put back just as it was loaded.
- If my edits bring my plan to the very text of the other program's file, it counts as saved. That file
  is still left alone, so my next edit brings the warning back.
- A new folder gets no plan.json until my first edit. If another program puts one there before that, my
  empty plan is "Not saved", and is printed if I quit.
- "Not saved" and "Can't write the sheets" give the file's own name and the reason. A message that's
  printed at exit has the whole path. While a box is open, "Not saved" is on the bottom row too.
- A file in the folder can't be a link that leads out of it.
- Only one editor can have a folder open, but `--print` works beside it.
- `--example` is refused in a folder that already has a plan or a catalog.
