box M1
move 61 corn lot C-7 from P1 to M1
