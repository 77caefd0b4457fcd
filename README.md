# picksheet

picksheet is a command for the person who runs a food bank's warehouse. You describe in text files
what was donated, how volunteers repacked it and what has left. Given an order and the recalled lots,
the command prints two sheets. The **pick sheet** tells workers what to pull from which container to
fill the order. The **recall sheet** says where every recalled unit is now, and which agencies to call
because they were sent some.

A **unit** is a single item, such as one can. Its **lot** is the production batch that's stamped on
it, and is written as a product and a code, as in `beans lot B-101`. The same code on another product
is another lot. A lot that isn't recalled is **clean**. An **agency** is a pantry, or anyone else that
you ship to.

The main rules, such as that no unit is lost and no recalled unit is picked, are proved of the
command's own record of the stock. Reading your files and printing the sheets are only tested.
[What's proved](#whats-proved) has the details.

## A first example
These four files are in examples/. The first, pallets.txt, describes two donated pallets:

    # Monday's truck
    pallet P1 {
      40 cases of 4 packs of 6 beans lot B-101 = 960
      10 cases of { 6 beans lot B-102, 6 corn lot C-7 }
    } = 1080

    pallet P2 {
      5 cases of 12 "peanut butter" lot 2207
      3 cases of 24 beans lot B-103
    }

In repacking.txt, volunteers fill two boxes. It and pallets.txt are the **stock files**.

    box M1
    move 2 packs of 6 beans lot B-101 from P1 to M1
    move 1 case of { 6 beans lot B-102, 6 corn lot C-7 } from P1 to M1

    box M2
    move 5 beans lot B-101 from M1 to M2
    move 2 "peanut butter" lot 2207 from P2 to M2
    put M2 on P2

The recalled lots are in recalls.txt:

    beans lot B-101
    lot X-9  # whatever the product

The order is in order.txt:

    100 beans
    8 corn
    30 "peanut butter"

From the project's top folder, build the command, which becomes tmp/main, and run it on those files:

    stet build
    cd examples
    ../tmp/main pallets.txt repacking.txt --order order.txt --recalls recalls.txt

It prints both sheets:

    PICK SHEET
    Carry out the recall sheet first.

    From pallet P1
      CAUTION: don't pick beans lot B-101, which is recalled
      [ ] 54 beans lot B-102
            open 9 cases of { 6 beans lot B-102, 6 corn lot C-7 }
            pull 54 loose
      [ ] 8 corn lot C-7
            pull 8 loose

    From pallet P2
      CAUTION: don't pick beans lot B-101, which is recalled (in box M2)
      [ ] 30 "peanut butter" lot 2207
            pull 2 cases of 12 "peanut butter" lot 2207
            pull 6 loose
      [ ] 46 beans lot B-103
            open 1 case of 24 beans lot B-103
            pull 1 case of 24 beans lot B-103
            pull 22 loose

    Product          Ordered  Picked
    beans                100     100
    corn                   8       8
    "peanut butter"       30      30


    RECALL SHEET

    beans lot B-101: set aside 960 units
      [ ] 948 from pallet P1
            936 in 39 cases of 4 packs of 6 beans lot B-101
            12 in 2 packs of 6 beans lot B-101
      [ ] 7 from box M1
            6 in 1 pack of 6 beans lot B-101
            1 loose
      [ ] 5 from box M2, on pallet P2
            5 loose
      Trail:
        pallets.txt:3    960  arrived with pallet P1
        repacking.txt:2   12  moved from pallet P1 to box M1
        repacking.txt:6    5  moved from box M1 to box M2

    Recalled, but not in stock:
      lot X-9 of any product

## Using the sheets
The recall sheet is carried out first, and its worker opens only the packages that hold a recalled
unit. Pickers then follow a container's steps from the top. They skip any `open` step that ends with
`(unless opened for the recall)`, since its package held a recalled unit and is open by now.

The pick sheet ends with what was ordered and what was picked. If there isn't enough clean,
unreserved stock, the order is short, and the sheet says why, as in
`SHORT by 4 (6 recalled, 4 reserved)`. On the recall sheet, a lot's trail lists the lines of your
files that brought, moved or took away some of it.

### Lots that resemble a recalled one
**A lot that's spelled differently from its recall counts as clean, and can be picked.** The sheets
flag the likely slips for a person to check, but a flag changes neither the picks nor the exit code.

A clean lot gets a CHECK on both sheets if its code matches a recalled one, of any product, apart from
any mix of punctuation, spaces, zeros that begin a number, O for 0, and I or L for 1. So `B-O7` is
like `B-7`, and `240105` is like `24-1-5`. **Other slips aren't noticed,** such as S for 5, or a
character that's missing or out of order. Nor is an extra zero unless one of the codes shows that it
begins a number: `B-70` isn't like `B-7`, `B-101` isn't like `B-11`, and `24-10-05` isn't like
`24-1-05`. What `--ship-to` prints has no CHECK.

## Recording an order
Printing the sheets doesn't take anything out of the stock. To record that an order went, have the
command write a stock file for it. These steps go on from the first example.

1. Print the sheets as above.
2. Straight away, run the same command with `--ship-to`, and save what it prints in a new file.
   Choose a name that isn't in use, since `>` erases any file that has it.

       ../tmp/main pallets.txt repacking.txt --order order.txt --recalls recalls.txt \
         --ship-to "Hope Pantry" > ../tmp/hope.txt

3. Once the order has gone, and from then on, name that file after those that it was planned from:

       ../tmp/main pallets.txt repacking.txt ../tmp/hope.txt --recalls recalls.txt

The saved order has a line for each `open` and `pull` step of the pick sheet. This one is the same as
[examples/monday.txt](examples/monday.txt), and begins:

    # Units shipped before this: 0
    open 9 cases of { 6 beans lot B-102, 6 corn lot C-7 } on P1
    ship 54 beans lot B-102 from P1 to "hope pantry"

The comment keeps a repeated order from being refused as a copy. A short order records what was
picked, and exits with 4.

If corn lot C-7 is recalled later, its entry on the recall sheet has these lines:

      [ ] call "hope pantry": 8 shipped
      Arrived 60 = 52 here + 8 shipped + 0 discarded

A lot that has wholly left is headed `none left here`.

**Step 2 plans the order afresh, so save its file when the sheets are printed.** Later, with a new
recall, reservation or other stock line, it could record other goods than those that went. Until the
file is named, its goods still count as here, and another order can be sent for them. Put the
`discard` lines for a recall after the order's file. If the pickers did something else, edit the
file to say so.

### If a stock file is left out
If the files before a saved order ship fewer units than its first line counts, the recall sheet
begins with a warning, even if nothing is recalled:

    CHECK: is a stock file missing? tue counts 10 shipped before it, but the earlier files have 0.

It names only the first such file. Discards don't count, and more units than stated are fine. You may
have corrected an older file, so the exit code stays the same, and so does what `--ship-to` prints.
**Leaving out the latest file isn't noticed,** nor any other with no saved order after it. Nor is one
that ships nothing, or whose units are made up for by extra shipments in other files. The count has
to stay on the first line, so add your own comments below it.

### If a stock file is emptied or copied
A stock file with no bytes at all is refused. That's what `>` leaves when `--ship-to` fails, or when
the file after the `>` is also among the stock files. If nothing really happened, put a comment in it.
Files of recalls and orders may be empty. **The refusal can't bring back what `>` erased,** so restore
that from a backup. It also misses a file that's cut short or has only a blank line, and an old
order that's overwritten by a run that doesn't name it.

A stock file with exactly the same bytes as an earlier one is refused as a stray copy, unless it has
only comments and blank lines. If two days' moves really were the same, add a comment to one file.

## Options, exit codes and mistakes
Name the stock files in the order in which things happened. `--recalls` is required, so that it can't
be forgotten, but its file may be empty. Without `--order`, only the recall sheet is printed. Both
options can be repeated. `--ship-to` needs `--order`, can be given only once, and takes any name that
a stock file could hold in quotes. The command changes no file.

| Exit code | Meaning |
|-|-|
| 0 | The sheets were printed, or with `--ship-to` the stock file. |
| 1 | A file is malformed or contradicts itself. No sheet is printed. |
| 2 | The command line is wrong, a file can't be read, or a stock file is empty, a copy or named twice. No sheet is printed. |
| 3 | The sheets couldn't be written in full. |
| 4 | The sheets were printed, but there isn't enough clean, unreserved stock for the order. |

The first mistake in a file is shown with its file, line and column. For example,
[examples/mistake.txt](examples/mistake.txt) moves more corn than was donated:

    ../tmp/main pallets.txt mistake.txt --recalls recalls.txt

That prints this message, and no sheet:

    mistake.txt:2:6: this needs 61 corn lot C-7, but by now pallet P1 has 60 (it holds 10 cases of { 6 beans lot B-102, 6 corn lot C-7 })
      move 61 corn lot C-7 from P1 to M1
           ^

## Writing the files
Files are UTF-8 text, and upper and lower case are the same. Put a name in quotes if it has a space
or any of `{ } , = #`. Lot codes and labels are ASCII.

A line that starts with `#`, indented or not, is a comment. After other text, `#` begins a comment
only if a space, a tab or the line's end comes next, and it doesn't touch the word before it. Any
other `#` outside quotes is a mistake, as in `lot B #1`. **Beware that `lot B # 1` is still lot B,**
with a comment. Write `lot "B # 1"`.

### Donations
Stock files are read in the order given, from top to bottom. They describe labeled containers:

    pallet P1 {
      40 cases of 4 packs of 6 beans lot B-101 = 960
      10 cases of { 6 beans lot B-102, 6 corn lot C-7 }
      crate C1 { 3 "peanut butter" lot 2207 }
    } = 1083
    box M1
    box M2

What's between a container's braces was donated in it. So describe a box for repacking as empty,
like M1, and then move goods to it. `= 960` is an optional total of units, which is checked, and
is 0 for an empty box. A count or a total, here or in an order, may have commas as in `1,080`. The
kinds of container are pallet, box, case, pack, bag, carton, crate and tray, and any can hold any.
Counts that don't fit in 64 bits, and nesting more than 1,000 deep, are refused.

### Repacking
These lines of a stock file say what volunteers did:

| Line | Meaning |
|-|-|
| `move 5 beans lot B-101 from P1 to M1` | Moves single units, opening packages if too few are loose. |
| `move 2 packs of 6 beans lot B-101 from P1 to M1` | Moves sealed packages, which have to be described in full. |
| `open 1 case of 4 packs of 6 beans lot B-101 on P1` | Opens packages. What they held then counts as loose. |
| `move all from M1 to M2` | Moves everything, including labeled containers. |
| `put M2 on P1` | Puts one labeled container `in` or `on` another. |
| `take M2 from P1` | Leaves it standing by itself. |

To move goods from a crate that's on a pallet, name the crate. Unless an `open` line says which
package was opened, the smallest is assumed. If a true line is later refused for too few sealed
packages, add an `open` line at the point where the other package was opened.

### Shipping and discarding
These lines of a stock file say what left, even if it was recalled:

| Line | Meaning |
|-|-|
| `ship 30 beans lot A from P1 to "Hope Pantry"` | Takes units or sealed packages as `move` does, for an agency. |
| `discard 2 packs of 6 beans lot A from P1` | The same, for goods that were thrown away. |
| `ship box M1 to Hope` | Removes a labeled container, with all that's inside it at any depth. |
| `discard box M2` | The same, for one that was thrown away. |

An agency's name is written and matched as a product's is. A container has to be called by its right
kind. Once it has left, no line can name it or any that was inside it, and their labels can't be used
again. Picks, cautions and shortages count only what's still here.

### Reserving
These lines of a stock file say what's already promised:

| Line | Meaning |
|-|-|
| `reserve M1` | Keeps a labeled container back from orders, with all that's inside it at any depth. |
| `release M1` | Undoes that label's own `reserve`, and no other. |

What counts is where things stand after the last line. Whatever is put in becomes reserved. Goods
that are moved out are free, and so is a box that's taken off a reserved pallet, unless it's reserved
itself. Every other line still works on a reserved container, so it can be topped up or shipped. It's
a mistake to reserve a label whose own `reserve` still stands, or to release one with none standing.

In a shortage, a unit that's both recalled and reserved counts as recalled. **A reservation doesn't
hide goods from a recall:** the recall sheet still sends its worker to a reserved container, and
pickers are still cautioned about it.

### Orders
An order has a line for each product, counted in single units, such as `100 beans`.

### Recalls
A file of recalls has a line for each lot. Write `beans lot B-101`, or `lot B-101` for that code of
any product.

So that a pasted bullet such as `-` or `1.` is refused, a product here needs quotes unless it begins
with a letter or digit and has a letter in it, of any alphabet. `7up` and `"409"` are fine. The sheets
print `409` without quotes, so add them if you copy it from there. **A bullet that looks like a name
still passes for one,** as in `o lot A`, `a) lot A` or `1.beans lot A`. That lot then gets only a
CHECK. A line that's bulleted with `#` is a comment.

Spell each lot as the stock files do, since only [some slips](#lots-that-resemble-a-recalled-one) are
flagged.

## What's proved
`stet prove` shows that these hold for any stock, order and recalls, within the limits that follow
the lists.

Counts:
- A container's count of each lot is its packing multiplied out, at every depth.
- Of each lot, what's here and what has left always add up to what was donated.
- No repacking line changes the total of any lot. A move takes from one container just what it adds
  to the other.
- Shipping or discarding goods takes just their units from their container.
- Moving, shipping or discarding single units is refused for lack of stock only if there are
  too few.
- When a labeled container leaves, it and all those inside it are emptied for good, and no others.
- Just the units that left are recorded, for their agency or as discarded.
- The recorded arrivals, moves and departures add up to what each container has of each lot.
- No two containers have the same label, and none is ever inside itself.

Recalls:
- Every unit of a recalled lot that's still here is found, in the container that has it, reserved or
  not. No clean unit is counted as recalled.
- The agencies to call about a lot are just those that got it, each with its exact count.
- No recalled unit is picked, even inside a whole package.
- A picker's cautions cover just the recalled goods that are in that container, at any depth.
- A package counts as opened for the recall just if it holds a recalled unit, at any depth.

Orders:
- Each product gets what was ordered, or else all of its clean stock that isn't reserved. The order
  counts as short just when some product got less.
- Each pick pulls exactly its count, all of one lot. The picks never take more of a lot than their
  container has.
- The steps can be carried out in order: whatever is to be opened or pulled is lying in its container
  by then, and isn't still sealed in something else.
- No pick is from a container that's reserved, or that's inside a reserved one at any depth.
- Reserving or releasing a container changes nothing but that container's own reservation.
- The goods that count as reserved in a shortage are just those that are reserved and not recalled.

The command:
- No sheet is printed after a file couldn't be read, or a mistake was found in one.
- The stock is worked out only if every stock file that's named was read, and none was empty.
- Every file of recalls that's named is read, and the picks and both sheets are given all of them.
- The file for `--ship-to` is written from the picks that were planned in that same run, which may
  not be those on a sheet that was printed earlier.

The limits:
- The proofs are about the command's own record of the stock, the order and the recalls. That each
  line of your files goes into that record, with the right goods, container and agency, is only
  tested. So is turning the answers into the text of a sheet, or of the `--ship-to` file.
- A lot that's spelled differently from its recall counts as clean, and can be picked. The warning
  about similar lots is only tested, and has the limits given above.
- The recorded packaging is a guess if a volunteer opened a package and no line says which (see
  NOTES.md).
- The proofs are about runs that finish, and don't rule out a crash.

## What's only tested
`stet test --scripts` tries these on chosen and generated inputs, but nothing proves them:
- Reading the files, doing what each line says, finding their mistakes, bullets and stray copies, and
  the messages and exit codes.
- Which container stands in which, and when a line that takes or opens sealed packages is refused.
- That a line that names a container that has left is refused.
- When a `reserve` or `release` is refused, and that no other line changes which labels have a
  `reserve` standing.
- That once everything is released, the picks are the same as if nothing had been reserved.
- That what `--ship-to` prints is accepted next, and removes just the packages that are pulled.
- That the recall sheet warns of a saved order that counts more earlier shipments than the files have.
- Which lots are flagged as like a recalled one, and that typing O for 0 never hides one.
- Which containers are picked from first, and which packages get opened or pulled whole.
- That a picker who comes after the recall, and skips the marked steps, still finds everything.
- The text of both sheets, including the order of the printed steps, their marks, the locations, the
  trails, which lots get an entry, the `call` and `Arrived` lines, the reasons for a shortage, and
  the printing of the warnings about recalled and similar lots.

For generated histories of four containers, the sheets are checked against a model that tracks every
unit and package (src/model*.tests). A worker in that model carries out the pick sheet line by line,
both before the recall and after it, and the recall sheet has to match the model's but for spacing.
The worker also writes down each step, which has to match what `--ship-to` prints, and leaves the
same packages as that file does. Those checks are in src/command/, with the other tests of the whole
command.

## What's checked as it runs
Counts that don't fit in 64 bits, and nesting more than 1,000 deep, are refused as they're read. Any
later overflow would stop the command, and not print a wrong count.
