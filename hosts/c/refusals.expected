pile 1: ok
tip 1: ok
dig 1: no tested ore, 400 kg untested
withdraw 1: digs revised: 0
move 1: no tested ore, 100 kg untested
writeoff 1: no tested ore, 0 kg untested
tip 3: ok
cancel 1: no tested ore, 50 kg untested
pile 3: ok
pile 4: ok
tip 4: ok
move 2: no tested ore, 100 kg untested
pile 1: refused: that pile already exists
pile 1: refused: that number was used for a different pile
pile 2: refused: the pile's size, density or angle of repose is out of range
tip 1: refused: that load has already been tipped
tip 1: refused: that number was used for a different load
tip 2: refused: there's no such pile
tip 2: refused: that point is outside the pile's grid
tip 2: refused: the weight is out of range
dig 1: refused: that dig has already been recorded
dig 1: refused: that number was used for a different dig
dig 2: refused: the reach is negative
dig 2: refused: only 600 kg is in reach
result 1: refused: the grade is negative, or richer than pure gold
result 2: refused: no such load has been tipped
result 1: refused: that load has a later report from the laboratory
result 1: refused: that load has a different report from the laboratory with the same time
origins 2: refused: no such dig has been recorded
move 1: refused: that move has already been recorded
move 1: refused: that number was used for a different move
writeoff 1: refused: that write-off has already been recorded
writeoff 1: refused: that number was used for a different write-off
excess 1: refused: the height is negative
account 2: refused: there's no such pile
loads 2: refused: there's no such pile
cancel 1: refused: that cancellation has already been recorded
cancel 1: refused: that number was used for a different cancellation
cancel 2: refused: no such load has been tipped
cancel 2: refused: some of that load has already been milled or written off
cancel 2: refused: some of that load has already been moved to another pile
stock 1: no tested ore, 600 kg untested
feed 0: no tested ore, 400 kg untested
balance 1: 1000 kg tipped, 600 kg remaining, 400 kg removed (400 kg milled, 0 kg written off)
balance 4: 200 kg tipped, 200 kg remaining, 0 kg removed (0 kg milled, 0 kg written off)
