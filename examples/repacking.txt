box M1
move 2 packs of 6 beans lot B-101 from P1 to M1
move 1 case of { 6 beans lot B-102, 6 corn lot C-7 } from P1 to M1

box M2
move 5 beans lot B-101 from M1 to M2
move 2 "peanut butter" lot 2207 from P2 to M2
put M2 on P2
