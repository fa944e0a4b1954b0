# Once it's too late to cancel an overweight tip, a write-off removes the excess, as a loss.

pile 1 1 1 1000 2000 45
pile 2 1 1 1000 2000 45
tip 7 1 500 500 6000
tip 3 1 500 500 4000
result 3 1 5000

move 1 1 500 500 0 100 2 500 500
cancel 1 3
writeoff 1 5 1 500 500 0 3150
losses 0 10
balance 3
feed 0 10
