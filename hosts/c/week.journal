# A few days at a small plant. Places are in millimeters, and times are in hours.

# pile PILE CELLS_X CELLS_Y CELL_MM KG_PER_M3 REPOSE_DEGREES
pile 1 40 20 1000 1800 37
pile 2 20 20 1000 1800 37

# Monday: three trucks tip side by side, and a fourth on the other pile.
# tip LOAD PILE X Y KG
tip 101 1 10000 10000 90000
tip 102 1 13000 10000 85000
tip 103 1 16000 10000 92000
tip 104 2 10000 10000 88000

# Tuesday: the loader starts before there are any results.
# dig DIG TIME PILE X Y REACH KG
dig 1 32 1 12000 10000 2000 18000
dig 2 33 1 17000 10000 1500 12000
# origins DIG
origins 1
# feed FROM UNTIL
feed 24 48

# Thursday: the first results revise Tuesday's feed.
# result LOAD TIME PARTS_PER_BILLION
result 101 80 4200
result 102 80 1100
feed 24 48

# Which side of the pile is richer?
# preview PILE X Y REACH KG
preview 1 9000 10000 2000 15000
preview 1 14000 10000 2000 15000
# core PILE X Y
core 1 13500 10000

# Friday: load 103 is barren, and load 102's sample was mislabeled.
result 103 104 0
# withdraw LOAD TIME
withdraw 102 104
feed 24 48
# stock PILE
stock 1
stock 2
# balance LOAD
balance 102

# Mistakes are refused.
tip 101 1 10000 10000 90000
dig 3 105 2 10000 10000 1000 50000
result 999 105 2500
