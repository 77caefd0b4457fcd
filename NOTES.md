# Notes

## Open questions
- **Which package did a volunteer open?** A repacking line may take units from a container that has
  the lot in several sorts of package. We assume that loose goods go first, and then the packages
  that hold the fewest. An `open` line says otherwise. A wrong guess can misdescribe the packaging,
  but not how many units of a lot are in a labeled container.
- **Is a lot that's spelled almost like a recalled one recalled?** We say no, so that clean stock
  stays usable, and flag it on both sheets for a person to check.
- **Which clean stock goes first?** The spec has no dates, so it's the container described first.

## Rules that must always hold
1. Counts multiply out exactly, however deep the packing goes.
2. Repacking never creates or loses a unit.
3. A recall finds every unit of its lot, however often it was reboxed.
4. No recalled unit is ever picked, not even inside a case that's pulled whole.
5. Two lots never share a line, and a recall of one doesn't hold back another.
6. I get what I ordered, or all the clean stock there is, and nobody is sent for goods that aren't
   there.
7. A file that's malformed or contradicts itself gives me no sheet, and I'm told where it's wrong.
