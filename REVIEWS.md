# Reviews

## 2027-01-07, at ebb0c8b

### Bugs

**1. Work is lost without a word if plan.json is replaced after my last edit.**

- **Input.** Run `railplan demo --example`, and in another shell `cp demo/plan.json old.json`. Press
  Space, Down, Right, Right and Space, which gives "18 readdressed". Run `cp old.json demo/plan.json`,
  as a sync tool or a checkout might. Wait five seconds, and press `w` and `q`.
- **The right answer.** The editor says that plan.json has changed, and prints my plan when I quit.
  README.md: "If another program changes plan.json while the editor is open, the editor says so and
  leaves that file alone. Move it away to have yours saved, or quit to have yours printed." NOTES.md's
  rule 7 says that my saved plan is never lost.
- **What it did.** It gave no warning, printed nothing and exited with 0. The move is gone:
  `--print readdressing` says "addresses as installed", while the readdressing.txt that `w` just wrote
  says "18 readdressed".
- **README.md's other remedy fails too.** After the second `cp`, run
  `mv demo/plan.json demo/theirs.json`, wait five seconds and press `q`. Mine should be saved. It
  exited with 0 and left the folder with no plan. Deleting plan.json after an edit does the same.

If I make one more edit after the file is replaced, the warning shows, and moving the file away saves
mine.

### For the owner to decide

Each was seen. None breaks a rule in NOTES.md, but each could hurt a user.

1. **Should `R` say when it leaves something to readdress or order?** README.md allows it, but the
   screen doesn't explain it. In the sample, give DI8 16 channels in catalog.csv and open it again.
   `R` says "The draft is already as installed." under a title bar of "10 readdressed, 8 new". It says
   the same of DO2-H, DO8, DO8, DO4 as the first release marked them, while the parts list orders an
   F24-4. The ticket wanted "nothing to readdress and nothing to order".
2. **Should a plan that can't be saved be kept anywhere but the terminal?** Change plan.json from
   outside, press `x`, and close the terminal's window while it says "Not saved". There's nowhere to
   print the plan, so the edits since the last save are lost.
3. **Should the list after `a` show long codes whole?** Take 6ES7131-6BF01-0BA0, "ET 200SP digital
   input module, DI 8x24VDC Standard", and 6ES7131-6BF01-0AA0, the same but "Basic". Both rows read
   `6ES7131-6BF01… ET 200SP digital input module…`, even on 200 columns, so I can only tell which I
   chose once it's added. The sheets have the whole code.

### What was tried, with no other bug found

All of it was on the built program, with the editor in a terminal.

- 300 runs of 120 random commands, typed ahead, against a model written for this review. They had
  carries, odd names, rails, starts up to 9999.7, `F`, `I`, `R`, undo and redo. The saved draft, the
  installed version and the addresses on the readdressing sheet all agreed.
- `R` twice, during a carry, in a preview, while saves fail, across Ctrl-Z, after a part has left the
  catalog, and on a hand-edited plan with another part and two rails of one name.
- Catalogs with a byte-order mark, CRLF, extra or doubled columns and rows, and odd numbers, voltages
  and quotes. Both files cut short, and plans that break a rule.
- Links, a second editor, a folder renamed or replaced while open, and a sheet that can't be written.
- Pastes, Ctrl-C in a name, resizing, and screens down to 1 by 1.
- One rail of 10,000 modules, 50,000 modules in all, and 500 of 1,024 channels, numbered up to
  999,999. Opening, marking, removing, `R` and `w` took under 2 seconds for each.

## 2027-01-07, again, at c19c742

The code is the same as in the review above, so its bug and its questions are still open.

### Bugs

**1. With a long folder name, the editor doesn't say why my plan isn't saved.** This is a small one,
and it loses no work by itself.

- **Input.** On 80 columns, run
  `railplan Projects/Acme-Bottling/2027/line-4-filler-and-capper/controller --example`. In another
  shell, add a blank line to that folder's plan.json. Press `x`.
- **The right answer.** The screen says that another program has changed plan.json. README.md: "If
  another program changes plan.json while the editor is open, the editor says so". I need the reason,
  since moving the file away is the remedy for this failure alone.
- **What it did.** All that it shows is
  `Not saved: "Projects/Acme-Bottling/2027/line-4-filler-and-capper/controller/pl…`. The line is the
  same when the save fails because plan.json is a folder. I only learn why by widening the window or
  quitting. The reason is cut short once the folder's path has 26 characters, and is gone at 55.
  "Can't write the sheets" loses its reason too.

### For the owner to decide

Each was seen on a fresh sample.

1. **Should Alt with a key close the list of signals?** It counts as Esc and then that key, so the
   rest of the name is taken as commands. Press Enter, then Alt-Backspace or Alt-B, as for a word in a
   shell, and type `Box`. Its `x` removes M1, and that's saved. The screen shows it, and `u` brings it
   back until I quit.
2. **Should a lane leave out a module's number that the screen's edge would cut,** as it does an
   address? On 80 columns, Filler's last module, M12, is headed `M1`, which is another module's
   number. Only the `›` two rows below hints that it's cut.
3. **Should two rails have names that differ only by an invisible mark?** Press `n`, and give the name
   `Filler` followed by U+200E, as a paste might. It's accepted, and the address map has two rails that
   both read `Filler`.

### What was tried, with no other bug found

All of it was on the built program, with the editor in a terminal.

- The screen, the parts list and the address map, against a new model that tries every placement of
  feeds, after each of 4,200 random commands. Those ran on 40 random catalogs, each edited twice
  between sittings. The lanes, loads, widths, warnings, title bar, panel of changes, "To order" and
  "Free" all agreed.
- Editing within a name, keys meant for the lanes while a list is open, and lists on short and narrow
  screens. Names with wide, joined, right-to-left and control characters.
- Catalogs as a spreadsheet might save them: semicolons, blank rows, cells of two lines, `2,000`,
  `2.000` and `1e3`. Each was read rightly or refused with a reason.
- A catalog of 50,000 parts and 2,000 feeds, with 1,000 modules, where each run took under a second.
  Only one with 2,000 different voltages was slow, at a quarter of a second a key.
- 800 signals named, undone and redone in one sitting.
- 120 kills and other signals among rapid edits. The plan always opened, and no stray file was left.
- Saves that fail at a limit on file size, and their retry behind an open form, list or preview. An
  unsaved plan of 10,000 modules was printed whole after `q`, Ctrl-C and SIGTERM.
