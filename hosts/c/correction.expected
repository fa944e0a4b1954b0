pile 1: ok
pile 2: ok
tip 7: ok
tip 3: ok
tip 5: ok
result 7: digs revised: 0
result 3: digs revised: 0
cancel 1: 20.00 g of gold in 4000 kg (5.00 g/t), 0 kg untested
core 1: layers: 2
  3.00 to 4.00 m: 2000 kg of load 5, untested
  0.00 to 3.00 m: 6000 kg of load 7 at 2.00 g/t
account 1: for its whole life
  tipped: 12.00 g of gold in 6000 kg (2.00 g/t), 2000 kg untested
  moved in: no tested ore, 0 kg untested
  moved out: no tested ore, 0 kg untested
  milled: no tested ore, 0 kg untested
  written off: no tested ore, 0 kg untested
  remaining: 12.00 g of gold in 6000 kg (2.00 g/t), 2000 kg untested
balance 3: refused: no such load has been tipped
tip 3: ok
stock 2: 2.00 g of gold in 400 kg (5.00 g/t), 0 kg untested
tip 3: refused: that load has already been tipped
cancel 1: refused: that cancellation has already been recorded
balance 3: 400 kg tipped, 400 kg remaining, 0 kg removed (0 kg milled, 0 kg written off)
move 1: no tested ore, 100 kg untested
cancel 2: refused: some of that load has already been moved to another pile
