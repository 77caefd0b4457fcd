# Monday's truck
pallet P1 {
  40 cases of 4 packs of 6 beans lot B-101 = 960
  10 cases of { 6 beans lot B-102, 6 corn lot C-7 }
} = 1080

pallet P2 {
  5 cases of 12 "peanut butter" lot 2207
  3 cases of 24 beans lot B-103
}
