# picksheet

Reads descriptions of donated pallets and of how they were repacked. Given an order and the recalled
lots, it prints a pick sheet, and a recall sheet that says where every recalled unit is now.

Build it with `stet build`, which writes tmp/main. Then:

    cd examples
    ../tmp/main pallets.txt repacking.txt --order order.txt --recalls recalls.txt

That prints [examples/sheets.txt](examples/sheets.txt), which has entries like these:

    From pallet P2
      CAUTION: don't pick beans lot B-101, which is recalled (in box M2)
      [ ] 46 beans lot B-103
            open 1 case of 24 beans lot B-103
            pull 1 case of 24 beans lot B-103
            pull 22 loose

    beans lot B-101: set aside 960 units
      [ ] 5 from box M2, on pallet P2
            5 loose
      Trail:
        pallets.txt:3    960  arrived with pallet P1
        repacking.txt:2   12  moved from pallet P1 to box M1
        repacking.txt:6    5  moved from box M1 to box M2

The recall sheet is carried out first, and its worker opens only the packages that hold a recalled
unit. Pickers then follow a container's steps from the top. They skip any `open` step that ends with
`(unless opened for the recall)`, since its package held a recalled unit and is open by now.

`--recalls` is required, so that it can't be forgotten, but its file may be empty. Without
`--order`, only the recall sheet is printed. Both options can be repeated. No file is changed.

| Exit code | Meaning |
|-|-|
| 0 | The sheets were printed. |
| 1 | A file is malformed or contradicts itself. No sheet is printed. |
| 2 | The command line is wrong, a file can't be read, or a stock file is a copy. No sheet is printed. |
| 3 | The sheets couldn't be written in full. |
| 4 | The sheets were printed, but there isn't enough clean stock for the order. |

The first mistake is shown with its file, line and column:

    moves.txt:2:6: this needs 61 corn lot C-7, but by now pallet P1 has 60 (it holds 10 cases of { 6 beans lot B-102, 6 corn lot C-7 })
      move 61 corn lot C-7 from P1 to M1
           ^

## The files
Files are UTF-8 text, and upper and lower case are the same. Put a name in quotes if it has a space
or any of `{ } , = #`. Lot codes and labels are ASCII.

A line that starts with `#`, indented or not, is a comment. After other text, `#` begins a comment
only if a space, a tab or the line's end comes next, and it doesn't touch the word before it. Any
other `#` outside quotes is a mistake, as in `lot B #1`. **Beware that `lot B # 1` is still lot B,**
with a comment. Write `lot "B # 1"`.

**Stock files** are read in the order given, from top to bottom. They describe labeled containers:

    pallet P1 {
      40 cases of 4 packs of 6 beans lot B-101 = 960
      10 cases of { 6 beans lot B-102, 6 corn lot C-7 }
      crate C1 { 3 "peanut butter" lot 2207 }
    } = 1083
    box M1
    box M2

What's between a container's braces was donated in it. So describe a box for repacking as empty,
like M1, and then move goods to it. `= 960` is an optional total of units, which is checked, and
is 0 for an empty box. A count or a total, here or in an order, may have commas as in `1,080`. The
kinds of container are pallet, box, case, pack, bag, carton, crate and tray, and any can hold any.

They also say what volunteers did:

| Line | Meaning |
|-|-|
| `move 5 beans lot B-101 from P1 to M1` | Moves single units, opening packages if too few are loose. |
| `move 2 packs of 6 beans lot B-101 from P1 to M1` | Moves sealed packages, which have to be described in full. |
| `open 1 case of 4 packs of 6 beans lot B-101 on P1` | Opens packages. What they held then counts as loose. |
| `move all from M1 to M2` | Moves everything, including labeled containers. |
| `put M2 on P1` | Puts one labeled container `in` or `on` another. |
| `take M2 from P1` | Leaves it standing by itself. |

To move goods from a crate that's on a pallet, name the crate.

A stock file with exactly the same bytes as an earlier one is refused as a stray copy, unless it has
only comments and blank lines. If two days' moves really were the same, add a comment to one file.

**An order** has a line for each product, counted in single units, such as `100 beans`.

**Recalls** have a line for each lot: `beans lot B-101`, or `lot B-101` for that code of any product.

## What's proved
These hold for any stock, order and recalls, once they've been read:
- A container's count of each lot is its packing multiplied out, at every depth.
- No repacking line changes the total of any lot, so the stock is always just what was donated. A
  move takes from one container just what it adds to the other, and a move of single units is
  refused for lack of stock only if there are too few.
- The recorded arrivals and moves, from which trails are printed, add up to what each container has
  of each lot.
- No two containers have the same label, and none is ever inside itself.
- The search for recalled goods finds every unit of a recalled lot, in the container that has it,
  and no clean unit.
- What's chosen for pulling has no recalled unit, even inside a whole package. Each pick pulls
  exactly its count, all of one lot.
- The picks never take more of a lot than their container has. Each product gets what was ordered,
  or else all of its clean stock, and the order counts as short just when some product got less.
- In the stock as it's recorded, the planned steps can be carried out in order. Whatever is to be
  opened or pulled is lying in its container by then, and isn't still sealed in something else.
- Of the recalled goods that were found, those chosen for a container's cautions are just the ones
  that are in it, or in a labeled container inside it at any depth.
- The test for marking an `open` step says yes just if the package holds a recalled unit, at any
  depth.

And of the command as a whole:
- No sheet is printed after a file couldn't be read, or a mistake was found in one.
- Every file of recalls that's named is read, and the picks and both sheets are given all of them.

The proofs begin after the text is parsed, and end before the sheets are written as text. They're
about runs that finish, and don't rule out a crash. They take the packaging as recorded, which is a
guess if a volunteer opened a package and no line says which (see NOTES.md). A lot that's spelled
differently from its recall counts as clean, and can be picked.

## What's only tested
- Reading the files, finding their mistakes and stray copies, and the messages and exit codes.
- Which container stands in which, and when a move or an `open` of sealed packages is refused.
- Which containers are picked from first, and which packages get opened or pulled whole.
- That a picker who comes after the recall, and skips the marked steps, still finds everything.
- The text of both sheets, including the order of the printed steps, their marks, the locations, the
  trails, and the printing of the warnings about recalled and similar lots.

For generated histories of four containers, the sheets are checked against a model that tracks every
unit and package (src/model*.tests). A worker in that model carries out the pick sheet line by line,
both before the recall and after it, and the recall sheet has to match the model's but for spacing.

## What's checked as it runs
Counts that don't fit in 64 bits, and nesting more than 1,000 deep, are refused as they're read. Any
later overflow would stop the command, and not print a wrong count.
