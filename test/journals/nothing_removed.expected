pile 1: ok
pile 2: ok
tip 7: ok
tip 3: ok
result 3: digs revised: 0
move 1: refused: that point is outside the pile's grid
writeoff 1: no tested ore, 0 kg untested
cancel 1: 20.00 g of gold in 4000 kg (5.00 g/t), 0 kg untested
