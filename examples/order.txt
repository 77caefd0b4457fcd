100 beans
8 corn
30 "peanut butter"
