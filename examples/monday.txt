# Units shipped before this: 0
open 9 cases of { 6 beans lot B-102, 6 corn lot C-7 } on P1
ship 54 beans lot B-102 from P1 to "hope pantry"
ship 8 corn lot C-7 from P1 to "hope pantry"
ship 2 cases of 12 "peanut butter" lot 2207 from P2 to "hope pantry"
ship 6 "peanut butter" lot 2207 from P2 to "hope pantry"
open 1 case of 24 beans lot B-103 on P2
ship 1 case of 24 beans lot B-103 from P2 to "hope pantry"
ship 22 beans lot B-103 from P2 to "hope pantry"
