# Controller Rail Planner

A lane editor for plug-in control modules. You put input and output modules on rails and move them
about. The planner inserts the power feeds, assigns the signal addresses and compares them with the
installed version. It prints a parts list and a readdressing sheet.

```
 Filler  ███████████░ 144 of 160 mm · 3 feeds
 ╭─FEED──┬─M6────╮╭─FEED──┬─M7────┬◆M1────┬─M8────┬─M9────┬─M10───┬─M11───╮╭─FE
 │F5-1   │DI4-5V ││F24-10 │DI4    │DI8    │AI2    │AO2    │DO2-H  │DO2-H  ││F24
 │5VDC   │I0.2   ││24VDC  │I0.6   │I1.2   │IW4    │QW2    │Q6.0   │Q6.2   ││24V›
 │35%    │←I1.2  ││87%    │←I1.6  │←I0.0  │       │       │       │       ││50%
 ┕━━━━━━━┷━━━━━━━┙┕━━━━━━━┷━━━━━━━┷━━━━━━━┷━━━━━━━┷━━━━━━━┷━━━━━━━┷━━━━━━━┙┕━━━
```

Each box holds a feed, with its load, and the modules that it supplies. A module shows its first
address, and after `←` the installed one.

## Running it

    stet release -o out/railplan                # builds it
    out/railplan demo --example                 # starts the folder demo with a sample machine
    out/railplan demo --print readdressing      # prints a sheet: parts or readdressing
    out/railplan mill                           # opens the folder mill, or starts it empty

In the sample, press Space, Down, Right, Right and Space to make the move above.

| Key | What it does |
|-|-|
| Arrows or `h` `j` `k` `l`, Home, End | Select a module, or move the one that you're carrying |
| Space | Pick a module up, and put it down. Esc puts it back |
| `a`, `x` or Delete | Add a module to the right of this one, remove this one |
| Enter | List and name its signals |
| `n`, `e`, `X`, `[` `]` | Add a rail, edit its name and length, remove it, move it up or down |
| `u`, `U` | Undo, redo |
| `I` | Mark this layout as the installed version |
| `p`, `r`, `w` | Read the parts list or the readdressing sheet, or write both to the folder |
| `?`, `q` | List the keys, quit |

Each change is saved at once, in the folder's plan.json. The sheets go in parts.txt and
readdressing.txt.

## Your own catalog

A new folder gets a made-up catalog, as catalog.csv. Edit or replace it, and open the folder again.

    code,description,kind,channels,width_mm,voltage,current_ma
    DI8,8 digital inputs,DI,8,12,24VDC,240
    F24-4,"Feed, 24 V DC, 4 A",feed,,12,24VDC,4000

The kinds are DI, DO, AI, AO and feed. `current_ma` is what a module draws, or a feed's rating.

## What's proved

These hold for every plan that the program works out, from any catalog:

- Every module is supplied by one feed from the catalog, which has its voltage, and no feed supplies
  more than its rating. A feed's modules are side by side.
- No placement that keeps those rules and the rail's order has fewer feeds.
- Every channel of every module has an address, and no two addresses overlap, counting a word as
  its 16 bits.
- The list of changes has every signal whose address differs from the installed version, with the
  old and the new address, and it has no others.
- No two modules of a layout have the same number. A move takes the module to its new slot
  unchanged, and leaves the others in their order.

The rest is only tested: which address a signal gets and how it's written, the choice among feeds
that would do, rail widths, reading the catalog, the keys, undo, saving, and turning a plan into the
screen and the sheets. The printed sheets are compared with a plain model on generated edits, saving
is tried with kills, power cuts and a failing disk, and the built program is run on 10,000 modules.
That the catalog has a feed for every module on a rail is checked whenever feeds are placed.
