# A truck of 400 kg for pile 2 is keyed in as 4,000 kg on pile 1, and another load covers it.

pile 1 1 1 1000 2000 45
pile 2 2 1 1000 2000 45
tip 7 1 500 500 6000
tip 3 1 500 500 4000
tip 5 1 500 500 2000
result 7 1 2000
result 3 1 5000

# cancel NUMBER LOAD
cancel 1 3
core 1 500 500
account 1
balance 3

# The right tip has the same load number, and so the same result.
tip 3 2 1000 500 400
stock 2

# Late repeats of the mistake and its cancellation change nothing.
tip 3 1 500 500 4000
cancel 1 3
balance 3

# Once some of a load has gone to another pile, it's too late to cancel it.
move 1 1 500 500 0 100 2 500 500
cancel 2 5
