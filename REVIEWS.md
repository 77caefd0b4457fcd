# Reviews

## 2027-01-06, at 3fdcacf
One bug, in the warning about lookalike lots. I found none in counts, picks, recalls or reservations.

### Bug: a lot that has both an O for 0 and different padding isn't flagged
    stock:    pallet P1 { 10 beans lot B-O7 }      (the letter O)
    recalls:  beans lot B-7
    order:    10 beans

- **Right answer:** a CHECK on both sheets. NOTES.md flags a code that matches a recalled one apart
  from zeros that begin a number, and O for 0. `B-O7` is flagged against `B-07`, and so is `B-07`
  against `B-7`.
- **What it did:** it picked all 10 with no CHECK on either sheet, listed B-7 under "Recalled, but
  not in stock", and exited with 0. An agency that got some is missing from the CHECK list too.
- Also missed, as stock and recall: `B-7` and `B-OO7`, `24-O1-05` and `24-1-5`, `B-0I0` and `B-10`,
  `B-1-01` and `B-0101`.
- The other way round, and harmless: `B-I0`, which reads as B-10, is flagged as like `B-1`.

### For the owner to decide
I saw each of these. None breaks a rule, and README.md or NOTES.md names most of them.
1. **Should an order that's saved, but hasn't gone, hold its goods?** With 10 beans of lot A and 10
   of lot B on P1, two orders for 10 beans are both sent for lot A. Once both files are named, the
   second is refused, and no sheet prints, not even for a recall, until it's edited.
2. **Should a picker be told of a reserved box on the pallet?** With
   `pallet P1 { 5 beans lot A, box M1 { 6 beans lot A } }` and `reserve M1`, the sheet says
   `pull 5 loose` from P1, and never mentions M1. The recall sheet doesn't mark a container as
   reserved either, so nobody learns that a promised box needs topping up.
3. **Should shipping a pallet take a reserved box along without a word?** After the lines above,
   `ship pallet P1 to Hope` records M1's beans as Hope's too.
4. **Should a recall that matches nothing, or only a lookalike, change the exit code?** With B-101 in
   stock, it's picked under each of these recalls, with exit code 0:
   - `beans lot B101`. The sheets have a CHECK, but what `--ship-to` prints has none.
   - `beans lot B-101/B-102`, or a file that's cut short at `beans lot B-10`. The only sign is
     "Recalled, but not in stock", at the very end. It's the same for `beans lot B # 1`, with
     `"B # 1"` in stock.
5. **Should a copy that differs only in its line endings be refused?** A file with
   `move 4 beans lot A from P1 to M1` and its CR LF copy are both applied, so the recall sheet looks
   for 8 in M1, where there are 4.

### What I tried
- 3,000 random histories of nested packages, moves, `put`, `take`, shipments, `reserve` and
  `release`, against a model of my own that counts units. The picks, their locations, the reasons for
  shortages and the exit codes all matched. So did the stock and the `call` lines after reading back
  what `--ship-to` printed, and the pick sheet once everything was released.
- Agencies with accents, wide punctuation, `#` or a keyword for a name, through `--ship-to` and back.
- Piping `--ship-to` into the command, a file named twice through a link, a folder, a missing file, a
  full disk, and sheets or the wrong sort of file as input.
- Mixed packages 999 deep take 0.6 s. Many lots directly in one container are slow, but only far
  beyond a real pallet: 5,000 take 0.2 s, 20,000 take 3 s, and 50,000 take 24 s.
