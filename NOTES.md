# Notes

## Open questions about the spec
- **How are addresses counted?** SPEC.md says only that they follow from position. The controller
  is taken to have one input area and one output area, each filled from the first rail to the last
  and from left to right. Digital signals take a bit each, and analog ones a word. A controller
  that starts each rail or each module on a boundary of its own would need another rule.
- **May a rail be overfilled?** It may, since a module often has to cross a full rail to reach
  another. The screen and both sheets warn of it until it's put right.
- **Which feed is used when several would do?** The narrowest, and of those the one with the lowest
  rating. The number of feeds is the smallest possible, but their total width may not be.

## Rules that must always hold
1. No feed supplies more than its rating.
2. Every module draws from the nearest feed on its left, and that feed has the module's voltage. So
   modules that need different voltages never share one.
3. Each rail gets the fewest feeds that its order permits.
4. Every signal has an address, and no two signals share one or overlap.
5. Every address that differs from the installed version is on the readdressing sheet, and no other.
6. Moving a module never loses it, copies it or changes the order of the others.
7. My saved plan is never lost or half written, and a file that can't be read is left alone.
