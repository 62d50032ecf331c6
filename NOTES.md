# Notes

## Open questions about the spec
None.

## Rules that must always hold
1. No feed supplies more than its rating.
2. Every module draws from the nearest feed on its left, and that feed has the module's voltage. So
   modules that need different voltages never share one.
3. Each rail gets the fewest feeds that its order permits. In the draft, no placement that keeps the
   order, the ratings and the voltages has as few with less width.
4. Every signal has an address of its module's kind, which follows from its position and the rails'
   starts, and nothing else has one. Whatever the starts, no two overlap or are written alike.
5. Every address that differs from the installed version is on the readdressing sheet, and no other.
6. Moving a module never loses it or copies it, and no edit of a module or a rail changes the other
   modules or their order on their rails.
7. My saved plan is never lost or half written. A file that can't be read is left alone, and so is
   one that another program has changed since the editor loaded or saved it.
8. A saved plan's installed addresses and feeds stay as they were when it was marked, in every later
   release. They're worked out again from its layout, so a new rule for either has to keep the old
   one for existing plans.
9. The cursor is always on a module or on an empty rail.
10. The editor never writes a sheet, or marks a version as installed, from a catalog that had already
    been changed.
11. A rail with a start has the addresses that this start and its own modules give, whatever is on
    other rails, unless the screen and every sheet say that it's pushed.
12. `F` never changes an address.
13. After `R` and `y`, each installed module is on its installed rail and in its slot, and the draft
    has no others. It's never half done.
14. `R` never changes the installed version, or the signal names of a module that stays in the draft.
15. After `R` and `y`, one `u` brings back the whole draft that I had.
16. When I quit, my plan is in plan.json or is printed, whatever another program did to that file
    beforehand, and that program's text is never overwritten.
17. What I type in a field is never run as commands because I pressed Alt with a key.
18. The screen never shows part of a module's number or a part's code as if it were the whole.

## Other rules
- The controller has one input area and one output area, each laid out in blocks as README.md says.
  A block is packed from its first rail to its last, and from left to right. Digital signals take a
  bit each, and analog ones a word.
- A start's bit is one digit, and spaces around a start are ignored. The form shows `4` again as `4.0`.
- A push names the rail that begins the block, even if the block's first signal is on a later one.
  The title bar counts inputs and outputs apart, and the question after `I` names the first push.
- An `F` that finds every start already set leaves nothing to undo.
- After `R`, the draft still follows the catalog that the editor opened, and today's rule for feeds
  (rule 3). So the sheets still show what an edit of catalog.csv has changed since the mark, and any
  feed that differs from one that the first release placed.
- `R` is refused, without asking, if the catalog no longer lists an installed module's part. It names
  the first such module. A marked layout with no modules counts as nothing installed.
- `R` knows a module by its number. If a hand-edited draft gives that number another part, the module
  gets its installed part back and keeps the draft's names.
- A heading that has no room for its starts drops its gauge, then its width and count of feeds, and
  then the end of the rail's name.
- A lane leaves out an address, a module's number, or a module's or feed's code that either edge of the
  screen would cut. The `←` before a long installed address takes the place of the module's left border.
- The rows beside an open box are blank. A row of the panel that's too long ends in `…`, and each line
  of a preview that's scrolled sideways begins with `‹`.
- Inputs are written I0.0 and IW2, and outputs Q0.0 and QW2, counting bytes from 0. A word starts at
  an even byte, and bits that it skips aren't used. Feeds have no address.
- Of the placements that tie in number and width of feeds, the one whose first feed supplies the most
  modules is used, then whose second does, and so on. The rail's length plays no part.
- Each feed is the narrowest that would do for its modules, then the lowest in rating, then the first
  in the catalog.
- plan.json names the rule that placed the installed feeds. If it names none, each feed, going from
  the left, took as many modules as any could. The first release refuses a file that names one.
- A signal is known by its module's number and its channel. A module that's removed and added again
  is a new one, and is listed as removed and new even if its addresses are the same.
- A new module's number is one more than the highest in the draft or the installed version.
- Each rail starts with a feed of its own, and feeds take up rail width but no slot number.
- An overfilled rail isn't refused. The screen and every sheet warn of it until it's put right.
- A removed signal is listed with the name that it had when installed, if any, and so is its rail.
- Slots and channels count from 1 on the screen and the sheets.
- Until a layout with modules is marked as installed, the readdressing sheet lists every signal as new.
- The parts list's "To order" is what's needed less what's installed.
- AC and DC are different voltages, so a catalog has to say which.
- A catalog is refused if it has no modules, a code twice, or a module that none of its feeds can
  supply. A plan isn't opened while it uses a part that the catalog lacks, or while catalog.csv is
  missing. Only a folder with no plan is given the made-up catalog.
- The installed version keeps the catalog that it was marked with, so an edit of catalog.csv shows up
  as a change. A module that has gained or lost channels is marked "resized".
- catalog.csv is checked once for all three sheets. Any difference in its text counts, even in spacing.
  `I` warns of a change but still asks, and the check at `y` decides. Redo of a mark is still allowed.
- A module has 1 to 1,024 channels and a number up to 999,999. A current is 0 to 1,000,000 mA. Widths,
  lengths and volts are 0.1 to 100,000, to one decimal place.
- A plan always has a rail. `X` only removes an empty one, and the form gives no two the same name.
  A hand-edited plan with two rails of one name is opened, and its sheets don't tell them apart.
- A preview scrolls right only until the end of the sheet's longest line is in view, so a sheet that
  fits doesn't move.
- A module that's being carried isn't saved until it's put down. A signal's name isn't saved until
  its row is left, so Ctrl-C drops one that's being typed. Undo lasts until the editor quits.
- Two Escs that arrive together are Alt-Esc, and do nothing. Two that arrive apart each count as Esc.
- If a save fails, the screen says so and it's tried again every 2 seconds. If it still fails at the
  end, the plan is printed and the program exits with 1, or by the signal that stopped it.
- If another program changes plan.json, saves fail until that file is missing or has my text back. The
  editor doesn't load it again. A plan that I haven't edited is put back just as it was loaded.
- If my edits bring my plan to the very text of the other program's file, it counts as saved. That file
  is still left alone, so my next edit brings the warning back.
- A new folder gets no plan.json until my first edit. If another program puts one there before that, my
  empty plan is "Not saved", and is printed if I quit.
- "Not saved" and "Can't write the sheets" give the file's own name and the reason. A message that's
  printed at exit has the whole path. While a box is open, "Not saved" is on the bottom row too.
- A file in the folder can't be a link that leads out of it.
- Only one editor can have a folder open. `--print` works beside it, and writes no files.
- `--example` is refused in a folder that already has a plan or a catalog.
