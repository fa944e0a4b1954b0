pile 1: ok
pile 2: ok
tip 101: ok
tip 102: ok
tip 103: ok
tip 104: ok
dig 1: no tested ore, 18000 kg untested
dig 2: no tested ore, 12000 kg untested
origins 1: loads: 2
  4248 kg of load 101, untested
  13752 kg of load 102, untested
feed 24: no tested ore, 30000 kg untested
result 101: digs revised: 1
  dig 1 is now 17.84 g of gold in 4248 kg (4.20 g/t), 13752 kg untested
result 102: digs revised: 1
  dig 1 is now 32.97 g of gold in 18000 kg (1.83 g/t), 0 kg untested
feed 24: 32.97 g of gold in 18000 kg (1.83 g/t), 12000 kg untested
preview 1: 63.00 g of gold in 15000 kg (4.20 g/t), 0 kg untested
preview 1: 8.42 g of gold in 7658 kg (1.10 g/t), 7342 kg untested
core 1: layers: 2
  0.33 to 1.55 m: 2182 kg of load 102 at 1.10 g/t
  0.00 to 0.33 m: 602 kg of load 101 at 4.20 g/t
result 103: digs revised: 1
  dig 2 is now 0.00 g of gold in 12000 kg (0.00 g/t), 0 kg untested
withdraw 102: digs revised: 1
  dig 1 is now 17.84 g of gold in 4248 kg (4.20 g/t), 13752 kg untested
feed 24: 17.84 g of gold in 16248 kg (1.10 g/t), 13752 kg untested
stock 1: 360.16 g of gold in 165752 kg (2.17 g/t), 71248 kg untested
stock 2: no tested ore, 88000 kg untested
balance 102: 85000 kg tipped, 71248 kg remaining, 13752 kg removed (13752 kg milled, 0 kg written off)
tip 101: refused: that load has already been tipped
dig 3: refused: only 17602 kg is in reach
result 999: refused: no such load has been tipped
