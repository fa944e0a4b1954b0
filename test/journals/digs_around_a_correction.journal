# A corrected load's result revises the dig that came after its correction, and not the one before.

pile 1 1 1 1000 2000 45
pile 2 1 1 1000 2000 45
tip 7 1 500 500 6000
tip 3 1 500 500 4000
result 3 1 5000

cancel 1 3
dig 1 5 1 500 500 0 1000
result 3 2 9000
tip 3 1 500 500 400
dig 2 6 1 500 500 0 1000
result 3 3 2000
result 7 1 1000
feed 0 10
