pile 1: ok
pile 2: ok
tip 7: ok
tip 3: ok
result 7: digs revised: 0
move 1: 2.00 g of gold in 1000 kg (2.00 g/t), 4000 kg untested
core 2: layers: 2
  1.00 to 1.25 m: 500 kg of load 7 at 2.00 g/t
  0.00 to 1.00 m: 2000 kg of load 3, untested
loads 2: loads: 2
  4000 kg of load 3, untested
  1000 kg of load 7 at 2.00 g/t
dig 1: 2.00 g of gold in 1000 kg (2.00 g/t), 2000 kg untested
excess 2: no tested ore, 600 kg untested
writeoff 1: no tested ore, 600 kg untested
result 3: digs revised: 1
  dig 1 is now 12.00 g of gold in 3000 kg (4.00 g/t), 0 kg untested
feed 0: 12.00 g of gold in 3000 kg (4.00 g/t), 0 kg untested
losses 6: 3.00 g of gold in 600 kg (5.00 g/t), 0 kg untested
losses 0: no tested ore, 0 kg untested
balance 3: 4000 kg tipped, 1400 kg remaining, 2600 kg removed (2000 kg milled, 600 kg written off)
account 1: for its whole life
  tipped: 32.00 g of gold in 10000 kg (3.20 g/t), 0 kg untested
  moved in: no tested ore, 0 kg untested
  moved out: 22.00 g of gold in 5000 kg (4.40 g/t), 0 kg untested
  milled: no tested ore, 0 kg untested
  written off: no tested ore, 0 kg untested
  remaining: 10.00 g of gold in 5000 kg (2.00 g/t), 0 kg untested
account 2: for its whole life
  tipped: no tested ore, 0 kg untested
  moved in: 22.00 g of gold in 5000 kg (4.40 g/t), 0 kg untested
  moved out: no tested ore, 0 kg untested
  milled: 12.00 g of gold in 3000 kg (4.00 g/t), 0 kg untested
  written off: 3.00 g of gold in 600 kg (5.00 g/t), 0 kg untested
  remaining: 7.00 g of gold in 1400 kg (5.00 g/t), 0 kg untested
