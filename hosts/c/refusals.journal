# Each way that a report can be refused. None of them changes the record.
pile 1 1 1 1000 1800 37
tip 1 1 0 0 1000
dig 1 0 1 0 0 0 400
withdraw 1 20
move 1 1 0 0 0 100 1 0 0
writeoff 1 0 1 0 0 0 1000
tip 3 1 0 0 50
cancel 1 3
pile 3 1 1 1000 1800 37
pile 4 1 1 1000 1800 37
tip 4 3 0 0 200
move 2 3 0 0 0 100 4 0 0

pile 1 1 1 1000 1800 37
pile 1 1 1 1000 1800 38
pile 2 1 1 1000 1800 90
tip 1 1 0 0 1000
tip 1 1 0 0 900
tip 2 2 0 0 1000
tip 2 1 1000 0 1000
tip 2 1 0 0 1000000001
dig 1 0 1 0 0 0 400
dig 1 1 1 0 0 0 400
dig 2 0 1 0 0 -1 400
dig 2 0 1 0 0 0 601
result 1 0 -1
result 2 0 2500
result 1 10 2500
result 1 20 2500
origins 2
move 1 1 0 0 0 100 1 0 0
move 1 1 0 0 0 100 1 0 1
writeoff 1 0 1 0 0 0 1000
writeoff 1 0 1 0 0 0 0
excess 1 0 0 0 -1
account 2
loads 2
cancel 1 3
cancel 1 1
cancel 2 3
cancel 2 1
cancel 2 4

stock 1
feed 0 1
balance 1
balance 4
