# Reviews

## 2027-01-06, at 3fdcacf
One bug, in the warning about lookalike lots. I found none in counts, picks, recalls or reservations.

### Bug: a lot that has both an O for 0 and different padding isn't flagged
    stock:    pallet P1 { 10 beans lot B-O7 }      (the letter O)
    recalls:  beans lot B-7
    order:    10 beans

- **Right answer:** a CHECK on both sheets. NOTES.md flags a code that matches a recalled one apart
  from zeros that begin a number, and O for 0. `B-O7` is flagged against `B-07`, and so is `B-07`
  against `B-7`.
- **What it did:** it picked all 10 with no CHECK on either sheet, listed B-7 under "Recalled, but
  not in stock", and exited with 0. An agency that got some is missing from the CHECK list too.
- Also missed, as stock and recall: `B-7` and `B-OO7`, `24-O1-05` and `24-1-5`, `B-0I0` and `B-10`,
  `B-1-01` and `B-0101`.
- The other way round, and harmless: `B-I0`, which reads as B-10, is flagged as like `B-1`.

### For the owner to decide
I saw each of these. None breaks a rule, and README.md or NOTES.md names most of them.
1. **Should an order that's saved, but hasn't gone, hold its goods?** With 10 beans of lot A and 10
   of lot B on P1, two orders for 10 beans are both sent for lot A. Once both files are named, the
   second is refused, and no sheet prints, not even for a recall, until it's edited.
2. **Should a picker be told of a reserved box on the pallet?** With
   `pallet P1 { 5 beans lot A, box M1 { 6 beans lot A } }` and `reserve M1`, the sheet says
   `pull 5 loose` from P1, and never mentions M1. The recall sheet doesn't mark a container as
   reserved either, so nobody learns that a promised box needs topping up.
3. **Should shipping a pallet take a reserved box along without a word?** After the lines above,
   `ship pallet P1 to Hope` records M1's beans as Hope's too.
4. **Should a recall that matches nothing, or only a lookalike, change the exit code?** With B-101 in
   stock, it's picked under each of these recalls, with exit code 0:
   - `beans lot B101`. The sheets have a CHECK, but what `--ship-to` prints has none.
   - `beans lot B-101/B-102`, or a file that's cut short at `beans lot B-10`. The only sign is
     "Recalled, but not in stock", at the very end. It's the same for `beans lot B # 1`, with
     `"B # 1"` in stock.
5. **Should a copy that differs only in its line endings be refused?** A file with
   `move 4 beans lot A from P1 to M1` and its CR LF copy are both applied, so the recall sheet looks
   for 8 in M1, where there are 4.

### What I tried
- 3,000 random histories of nested packages, moves, `put`, `take`, shipments, `reserve` and
  `release`, against a model of my own that counts units. The picks, their locations, the reasons for
  shortages and the exit codes all matched. So did the stock and the `call` lines after reading back
  what `--ship-to` printed, and the pick sheet once everything was released.
- Agencies with accents, wide punctuation, `#` or a keyword for a name, through `--ship-to` and back.
- Piping `--ship-to` into the command, a file named twice through a link, a folder, a missing file, a
  full disk, and sheets or the wrong sort of file as input.
- Mixed packages 999 deep take 0.6 s. Many lots directly in one container are slow, but only far
  beyond a real pallet: 5,000 take 0.2 s, 20,000 take 3 s, and 50,000 take 24 s.

## 2027-01-06, second review, at 0d95378
No new bug. The missed lookalike above is still there. The first review counted units, so this one
looked at packages, odd text, and files that pile up over the weeks.

### For the owner to decide
I saw each of these, and none breaks a rule. The first three give a wrong recall sheet with no
warning. In those, the stock is `pallet P1 { 10 beans lot A, 10 beans lot B }`.

6. **Should `--ship-to` refuse to write over a file that it's reading?** Hope's 10 beans of lot A are
   in monday.txt. Next Monday, README.md's step 2 is run again for Grace, with monday.txt both among
   the stock files and after the `>`. The shell empties it, and an empty stock file is accepted. So
   lot A is shipped again, with exit code 0, and its recall calls Grace and never Hope. The command
   can't save the old file, but it could say that it's gone. A step 2 that fails also leaves an empty
   file, which is accepted later as an order of nothing.
7. **Should a saved order notice that an earlier one was left out?** Hope gets lot A in one file, and
   Grace gets lot B in the next, which begins `# Units shipped before this: 10`. If only the second
   is named, a recall of lot A looks for 10 on P1 and calls nobody. That number is never checked.
8. **Should a file that begins with the whole of an earlier one be refused?** That's what a backup
   looks like once the day's file has grown. With `ship 4 beans lot A from P1 to Hope` in one file,
   and that line and one more in the next, the sheet says that Hope got 8, and sets aside 2 of the 6
   that are here. This widens question 5.
9. **Should a wrong guess about packaging stop every sheet?** P1 has a case of 24 and a pack of 6, and
   a volunteer opens the case for `move 2 beans lot A from P1 to M1`. The pack is assumed instead. So
   a picker is sent for a sealed case that isn't there. And a true
   `ship 1 pack of 6 beans lot A from P1 to Hope` is refused, and holds up even the recall sheet,
   with no hint that an `open` line before the move would mend it. NOTES.md names this gap.
10. **Should a bullet in a file of recalls be refused?** `- lot A` is read as a recall of a product
    called `-`, so beans lot A is picked, with exit code 0. The sheets have a CHECK, but what
    `--ship-to` prints has none. This widens question 4.

### What I tried
- 4,000 random histories of mixed packages up to four deep, with their contents listed in any order,
  against a model of my own that tracks packages. The recall sheet's packaging and trails matched, as
  did the cautions and the marks. A worker could follow every pick sheet, before the recall and after
  it. What `--ship-to` printed left the same packages, also with the recall's `discard` lines after it.
- 17,000 Unicode characters, each in six places in a product's name. The order found it when spelled
  with separate accents, the recall found it in lower case, and the `--ship-to` file was read back.
- 40,000 damaged or cut-short copies of the example files. None crashed, and each refusal had a file,
  line and column, and printed no sheet.
- Pipes for files, `-`, empty option values, a file name with control characters, and a closed output.
  One pipe that's named as both the stock and the recalls gives "No lots are recalled".
- Ten years of daily files, with 36,500 pallets passing through one shelf and 50,000 recalls, take 9 s.
- Two things are slow, but only far beyond real use. Identical files that hold just a comment take
  0.2 s for 365, and 29 s for 3,650. Reading back the `--ship-to` file for a mixed package takes
  0.05 s if it's 100 deep, 5 s if 400, and 2 minutes if 999.
