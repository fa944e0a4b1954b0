# Ore is carried to a blending pile, where some is milled and some goes missing.

pile 1 1 1 1000 2000 45
pile 2 2 1 1000 2000 45
tip 7 1 500 500 6000
tip 3 1 500 500 4000
result 7 1 2000

# move MOVE PILE X Y REACH KG TO_PILE TO_X TO_Y
move 1 1 500 500 0 5000 2 1000 500
core 2 1500 500

# Which results does the blending pile await?
# loads PILE
loads 2

# After a dig, a survey finds nothing above 200 mm on one cell.
dig 1 5 2 1000 500 1000 3000
# excess PILE X Y REACH HEIGHT
excess 2 500 500 0 200
# writeoff NUMBER TIME PILE X Y REACH HEIGHT
writeoff 1 6 2 500 500 0 200

# The result reaches load 3's ore, wherever it went.
result 3 7 5000
feed 0 10
# losses FROM UNTIL
losses 6 7
losses 0 6
balance 3
# account PILE
account 1
account 2
