PICK SHEET
Carry out the recall sheet first.

From pallet P1
  CAUTION: don't pick beans lot B-101, which is recalled
  [ ] 54 beans lot B-102
        open 9 cases of { 6 beans lot B-102, 6 corn lot C-7 }
        pull 54 loose
  [ ] 8 corn lot C-7
        pull 8 loose

From pallet P2
  CAUTION: don't pick beans lot B-101, which is recalled (in box M2)
  [ ] 30 "peanut butter" lot 2207
        pull 2 cases of 12 "peanut butter" lot 2207
        pull 6 loose
  [ ] 46 beans lot B-103
        open 1 case of 24 beans lot B-103
        pull 1 case of 24 beans lot B-103
        pull 22 loose

Product          Ordered  Picked
beans                100     100
corn                   8       8
"peanut butter"       30      30


RECALL SHEET

beans lot B-101: set aside 960 units
  [ ] 948 from pallet P1
        936 in 39 cases of 4 packs of 6 beans lot B-101
        12 in 2 packs of 6 beans lot B-101
  [ ] 7 from box M1
        6 in 1 pack of 6 beans lot B-101
        1 loose
  [ ] 5 from box M2, on pallet P2
        5 loose
  Trail:
    pallets.txt:3    960  arrived with pallet P1
    repacking.txt:2   12  moved from pallet P1 to box M1
    repacking.txt:6    5  moved from box M1 to box M2

Recalled, but not in stock:
  lot X-9 of any product
