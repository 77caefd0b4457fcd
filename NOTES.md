# Notes

## Rules that must always hold
1. Counts multiply out exactly, however deep the packing goes.
2. Every unit that arrived is here, shipped or discarded. Repacking never creates or loses one.
3. A recall finds every unit of its lot, however it was packed and however often it was reboxed. It
   locates those that are here, and names every agency that got some, with its exact count.
4. No recalled unit is ever picked, not even inside a case that's pulled whole.
5. Whoever picks from a container is warned of every recalled lot anywhere inside it.
6. Two lots are never merged into one line, and a recall of one doesn't hold back another.
7. An order gets what it asks for, or else all the clean stock that isn't reserved. It never takes a
   unit from a reserved container, however deep that unit lies.
8. Once everything is released, the picks are the same as if nothing had been reserved.
9. Nobody is sent for goods that aren't there, such as those that have left. Once the recall sheet is
   carried out, a worker can follow the pick sheet from the top, skipping the marked steps, and finds
   everything.
10. What `--ship-to` prints is accepted as the next stock file, and removes just what the pick sheet
    pulls, package for package.
11. A file that's malformed or contradicts itself gives no sheet, and the user is told where it's
    wrong.
12. An empty stock file never passes for a record.
13. If a saved order counts more earlier shipments than the files have, the recall sheet says so.
14. Typing O for 0 never hides a lookalike.

## Other rules
These are the ones that neither SPEC.md nor README.md gives.

### Names and numbers
- A product or an agency that's called `lot`, or by a kind of container such as `bags`, needs
  quotes.
- Invisible characters in a name are refused. A run of spaces in a quoted name counts as one.
- A count or total that runs straight into a comma and a digit is read as one number, and refused
  unless it's grouped in threes. So in a list, `= 6,5 corn lot A` needs a space after its comma.
  A lot code or a label ends at a comma, so `lot 7,200 rice lot R` is lot 7 and then 200 rice.
- At most 2^63 - 1 units can arrive in all, counting those that have left. A line that goes past
  that, or nests too deep, is refused with a located error.
- An order can't name a product twice.

### Stock files
- A label can be described only once, and before it's used. It's for one container, so a plural such
  as `pallets P1-P4` is refused.
- A package with no label can't be empty, or hold a labeled container.
- If a line takes units from a container that has the lot in several sorts of package, loose goods
  are assumed to go first, and then the packages that hold the fewest, or in a tie the sort that has
  lain there longest. A wrong guess can misdescribe the packaging, but can't change how many units
  of a lot are in a labeled container.
- If the destination of `move all` is inside the source, it stays where it is, and so does any
  container that it's in, with all that that holds.
- A reservation stays with its label, so a box that's emptied by `move all` is still reserved.
- Even a blank stock file is refused if it's named twice. No file that's named twice is called a
  copy, since no comment would help. Files of recalls may be copies.

### Saved orders
- The count on a stock file's first line is still read if its case or the width of its spaces has
  changed, or it has commas. With anything after the number, the line is an ordinary comment.
- If what `--ship-to` prints would be refused as a copy, which takes an older file that was edited
  or left out, it ends with the extra comment `# This is not a copy.`

### Both sheets
- They describe the stock as it is before either is carried out.
- They give a container's place along with every container that it's inside.

### The pick sheet
- If any recalled unit is in stock, it says that the recall goes first, even if nothing is ordered.
- Clean stock is picked from the containers in the order in which they were described.
- A pick uses the largest whole packages that fit, and opens the smallest for the rest. A package
  with more than one lot is never pulled whole.
- A container's own cautions come first. Then come those of each labeled container inside it, at any
  depth, in the order described. Each names only the container that directly has the lot, with `on`
  for a pallet.

### The recall sheet
- A recall that matches no lot that ever arrived isn't an error. The sheet lists it.
- Agencies are called in the order in which they first got the lot. Lots that have wholly left come
  after those still here, sorted by product and then code, in byte order.
- The trail follows only goods, between labeled containers. `put` and `take` just show in the
  location, so a crate that goes from P1 to P2, by `put` or `move all`, has neither pallet in its
  trail.
- When a container leaves, the trail has a row for each labeled container that directly had the lot,
  in the order described.

### Lookalikes
- An O, I or L may really be a letter, so zeros after one may be padding. That flags `B-I0` for
  `B-1`, and `1OO` for `10`.
- A flag names every recall that the lot resembles, first those that read the same with their zeros
  left in.
- The CHECK list ends with a line for each flagged lot and each agency that got it. They're sorted
  by product and code, and then as `call` lines are. It lists reserved goods, but not discarded ones.
