# A write-off of a load's top millimeter prevents its cancellation.

pile 1 1 1 1000 2000 45
pile 2 1 1 1000 2000 45
tip 7 1 500 500 6000
tip 3 1 500 500 4000
result 3 1 5000

move 1 1 500 500 0 1000 2 1000 500
writeoff 1 5 1 500 500 0 4999
cancel 1 3
