# A cancelled tip has still displaced the load that was tipped after it.

pile 1 40 20 1000 1800 37
tip 9 1 14000 10000 900000
tip 2 1 16000 10000 90000
cancel 1 9
preview 1 16000 10000 2000 50000

# Here the same load follows no mistake.
pile 2 40 20 1000 1800 37
tip 3 2 16000 10000 90000
preview 2 16000 10000 2000 50000
