# Reviews

## 2027-01-07, at ebb0c8b

### Bugs

**1. Work is lost without a word if plan.json is replaced after my last edit.**

- **Input.** Run `railplan demo --example`, and in another shell `cp demo/plan.json old.json`. Press
  Space, Down, Right, Right and Space, which gives "18 readdressed". Run `cp old.json demo/plan.json`,
  as a sync tool or a checkout might. Wait five seconds, and press `w` and `q`.
- **The right answer.** The editor says that plan.json has changed, and prints my plan when I quit.
  README.md: "If another program changes plan.json while the editor is open, the editor says so and
  leaves that file alone. Move it away to have yours saved, or quit to have yours printed." NOTES.md's
  rule 7 says that my saved plan is never lost.
- **What it did.** It gave no warning, printed nothing and exited with 0. The move is gone:
  `--print readdressing` says "addresses as installed", while the readdressing.txt that `w` just wrote
  says "18 readdressed".
- **README.md's other remedy fails too.** After the second `cp`, run
  `mv demo/plan.json demo/theirs.json`, wait five seconds and press `q`. Mine should be saved. It
  exited with 0 and left the folder with no plan. Deleting plan.json after an edit does the same.

If I make one more edit after the file is replaced, the warning shows, and moving the file away saves
mine.

### For the owner to decide

Each was seen. None breaks a rule in NOTES.md, but each could hurt a user.

1. **Should `R` say when it leaves something to readdress or order?** README.md allows it, but the
   screen doesn't explain it. In the sample, give DI8 16 channels in catalog.csv and open it again.
   `R` says "The draft is already as installed." under a title bar of "10 readdressed, 8 new". It says
   the same of DO2-H, DO8, DO8, DO4 as the first release marked them, while the parts list orders an
   F24-4. The ticket wanted "nothing to readdress and nothing to order".
2. **Should a plan that can't be saved be kept anywhere but the terminal?** Change plan.json from
   outside, press `x`, and close the terminal's window while it says "Not saved". There's nowhere to
   print the plan, so the edits since the last save are lost.
3. **Should the list after `a` show long codes whole?** Take 6ES7131-6BF01-0BA0, "ET 200SP digital
   input module, DI 8x24VDC Standard", and 6ES7131-6BF01-0AA0, the same but "Basic". Both rows read
   `6ES7131-6BF01… ET 200SP digital input module…`, even on 200 columns, so I can only tell which I
   chose once it's added. The sheets have the whole code.

### What was tried, with no other bug found

All of it was on the built program, with the editor in a terminal.

- 300 runs of 120 random commands, typed ahead, against a model written for this review. They had
  carries, odd names, rails, starts up to 9999.7, `F`, `I`, `R`, undo and redo. The saved draft, the
  installed version and the addresses on the readdressing sheet all agreed.
- `R` twice, during a carry, in a preview, while saves fail, across Ctrl-Z, after a part has left the
  catalog, and on a hand-edited plan with another part and two rails of one name.
- Catalogs with a byte-order mark, CRLF, extra or doubled columns and rows, and odd numbers, voltages
  and quotes. Both files cut short, and plans that break a rule.
- Links, a second editor, a folder renamed or replaced while open, and a sheet that can't be written.
- Pastes, Ctrl-C in a name, resizing, and screens down to 1 by 1.
- One rail of 10,000 modules, 50,000 modules in all, and 500 of 1,024 channels, numbered up to
  999,999. Opening, marking, removing, `R` and `w` took under 2 seconds for each.
