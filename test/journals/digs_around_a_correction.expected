pile 1: ok
pile 2: ok
tip 7: ok
tip 3: ok
result 3: digs revised: 0
cancel 1: 20.00 g of gold in 4000 kg (5.00 g/t), 0 kg untested
dig 1: no tested ore, 1000 kg untested
result 3: digs revised: 0
tip 3: ok
dig 2: 3.60 g of gold in 400 kg (9.00 g/t), 600 kg untested
result 3: digs revised: 1
  dig 2 is now 0.80 g of gold in 400 kg (2.00 g/t), 600 kg untested
result 7: digs revised: 2
  dig 1 is now 1.00 g of gold in 1000 kg (1.00 g/t), 0 kg untested
  dig 2 is now 1.40 g of gold in 1000 kg (1.40 g/t), 0 kg untested
feed 0: 2.40 g of gold in 2000 kg (1.20 g/t), 0 kg untested
