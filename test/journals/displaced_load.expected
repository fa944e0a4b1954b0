pile 1: ok
tip 9: ok
tip 2: ok
cancel 1: no tested ore, 900000 kg untested
preview 1: refused: only 8571 kg is in reach
pile 2: ok
tip 3: ok
preview 2: refused: only 43777 kg is in reach
