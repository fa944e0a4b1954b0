# A late dig or write-off takes ore that was tipped since, and counts at its own time.

pile 1 1 1 1000 2000 45
pile 2 1 1 1000 2000 45
tip 7 1 500 500 6000
tip 3 1 500 500 4000
result 3 1 5000

dig 1 9 1 500 500 0 1000
tip 5 1 500 500 2000
dig -1 -3 1 500 500 0 500
writeoff 0 -3 1 500 500 0 4500
feed -3 0
losses -3 0
losses -9 -3
