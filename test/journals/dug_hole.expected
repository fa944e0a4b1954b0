pile 1: ok
tip 1: ok
result 1: digs revised: 0
dig 1: 100.00 g of gold in 100000 kg (1.00 g/t), 0 kg untested
tip 2: ok
result 2: digs revised: 0
preview 1: 200.00 g of gold in 20000 kg (10.00 g/t), 0 kg untested
pile 2: ok
tip 3: ok
result 3: digs revised: 0
dig 2: 100.00 g of gold in 100000 kg (1.00 g/t), 0 kg untested
tip 4: ok
result 4: digs revised: 0
preview 2: 20.00 g of gold in 20000 kg (1.00 g/t), 0 kg untested
