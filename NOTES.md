# Notes

## Open questions
- **Is `24-10-05` like `24-1-05`?** Dropping a padding zero and moving a dash turns one into the
  other, and slips are to be flagged together. But enough slips also turn `B-70` into `B-7`. We take
  10 and 1 for different numbers, as we do 70 and 7, and don't flag it.

## Rules that must always hold
1. Counts multiply out exactly, however deep the packing goes.
2. Repacking never creates or loses a unit.
3. A recall finds every unit of its lot, however often it was reboxed.
4. No recalled unit is ever picked, not even inside a case that's pulled whole.
5. Two lots are never merged into one line, and a recall of one doesn't hold back another.
6. I get what I ordered, or all the clean stock that isn't reserved, and nobody is sent for goods
   that aren't there.
7. A file that's malformed or contradicts itself gives me no sheet, and I'm told where it's wrong.
8. Whoever picks from a container is warned of every recalled lot anywhere inside it.
9. Once the recall sheet is carried out, a worker can follow the pick sheet from the top, skipping
   the marked steps, and finds everything.
10. Every unit that arrived is here, shipped or discarded, and nobody is sent for one that has left.
11. A recall names every agency that got the lot, with its exact count, however the goods were
    packed.
12. What `--ship-to` prints is accepted as the next stock file, and removes just what the pick sheet
    pulls, package for package.
13. No order takes a unit from a reserved container, however deep it lies.
14. Once everything is released, I get the same picks as if nothing had been reserved.
15. If a saved order counts more earlier shipments than my files have, the recall sheet tells me.
16. An empty stock file never passes for a record.
17. Typing O for 0 never hides a lookalike.

## Other rules
- A lot is a product and a code. The same code on another product is another lot.
- If a line takes units from a container that has the lot in several sorts of package,
  loose goods are assumed to go first, and then the packages that hold the fewest, or in a tie the
  sort that has lain there longest. An `open` line says otherwise. A wrong guess can misdescribe the
  packaging, and so refuse a later move of a sealed package, but can't change how many units of a
  lot are in a labeled container.
- A lookalike's flag names every recall that it resembles, first those that read the same with their
  zeros left in.
- An O, I or L may really be a letter, so zeros after one may be padding. That flags `B-I0` for
  `B-1`, and `1OO` for `10`.
- A flagged lot isn't recalled. Both sheets flag it for a person to check, but it's picked like any
  other, with the usual exit code.
- The CHECK list ends with a line for each flagged lot and each agency that got it. They're sorted
  by product and code, and then as `call` lines are. It lists reserved goods, but not discarded ones.
- A recall that matches no lot that ever arrived isn't an error. The recall sheet lists it.
- Agencies are called in the order in which they first got the lot. Lots that have wholly left come
  after those still here, sorted by product and then code, in byte order.
- Both sheets describe the stock as it is before either is carried out. If any recalled unit is in
  stock, the pick sheet says that the recall goes first, even if nothing is ordered.
- The trail follows goods between labeled containers. `put` and `take` only show in the location, so
  a crate that goes from P1 to P2, by `put` or `move all`, has neither pallet in its trail.
- When a container leaves, the trail has a row for each labeled container that directly had the lot,
  in the order described.
- Clean stock is picked from the containers in the order in which they were described.
- A reservation stays with its label. After `move all` from a reserved box, the goods are free and
  the empty box is still reserved. `reserve` and `release` don't show in a trail.
- A pick uses the largest whole packages that fit, and opens the smallest for the rest. A package
  with more than one lot is never pulled whole.
- Both sheets give a container's place along with every container that it's inside.
- A container's own cautions come first. Then come those of each labeled container inside it, at any
  depth, in the order described. Each names only the container that directly has the lot, with `on`
  for a pallet. Containers around or beside the one that's picked from add none.
- A label can be described only once, and before it's used. A stock file can't be named twice, nor
  a product twice in an order.
- One file that's named twice is told so, and isn't called a copy, since no comment would help.
  That goes for a blank one too. Files of recalls may be copies.
- The count on a stock file's first line is still read if its case or the width of its spaces has
  changed, or it has commas. With anything after the number, the line is an ordinary comment.
- If what `--ship-to` prints would be refused as a copy, which takes an older file that was edited
  or left out, it ends with the extra comment `# This is not a copy.`
- A label is for one container, so a plural such as `pallets P1-P4` is refused.
- A package with no label can't be empty, or hold a labeled container.
- If the destination of `move all` is inside the source, it stays where it is, and so does any
  container that it's in, with all that that holds.
- A count or total that runs straight into a comma and a digit is read as one number, and refused
  unless it's grouped in threes. So in a list, `= 6,5 corn lot A` needs a space after its comma.
  A lot code or a label ends at a comma, so `lot 7,200 rice lot R` is lot 7 and then 200 rice.
- A product or an agency that's called `lot`, or by a kind of container such as `bags`, needs
  quotes.
- `lot B# 1` is refused, though a space follows the `#`.
- Invisible characters in a name are refused. Spaces in a quoted name count as one.
- At most 2^63 - 1 units can arrive in all, counting those that have left, and a description can
  nest 1,000 deep. Both are the machine's limits, and more is refused with a located error.
