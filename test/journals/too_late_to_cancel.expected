pile 1: ok
pile 2: ok
tip 7: ok
tip 3: ok
result 3: digs revised: 0
move 1: 0.50 g of gold in 100 kg (5.00 g/t), 0 kg untested
cancel 1: refused: some of that load has already been moved to another pile
writeoff 1: 18.00 g of gold in 3600 kg (5.00 g/t), 0 kg untested
losses 0: 18.00 g of gold in 3600 kg (5.00 g/t), 0 kg untested
balance 3: 4000 kg tipped, 400 kg remaining, 3600 kg removed (0 kg milled, 3600 kg written off)
feed 0: no tested ore, 0 kg untested
