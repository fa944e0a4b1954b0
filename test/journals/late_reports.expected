pile 1: ok
pile 2: ok
tip 7: ok
tip 3: ok
result 3: digs revised: 0
dig 1: 5.00 g of gold in 1000 kg (5.00 g/t), 0 kg untested
tip 5: ok
dig -1: no tested ore, 500 kg untested
writeoff 0: no tested ore, 1500 kg untested
feed -3: no tested ore, 500 kg untested
losses -3: no tested ore, 1500 kg untested
losses -9: no tested ore, 0 kg untested
