# One dug hole draws in a whole load from a heap's peak.

pile 1 80 80 1000 1800 37
tip 1 1 40000 40000 20000000
result 1 1 1000
dig 1 1 1 60000 40000 3000 100000
tip 2 1 40000 40000 90000
result 2 1 10000
preview 1 60000 40000 3000 20000

# Here the same load is tipped 50 mm farther away, and misses the hole.
pile 2 80 80 1000 1800 37
tip 3 2 40000 40000 20000000
result 3 1 1000
dig 2 1 2 60000 40000 3000 100000
tip 4 2 39950 40000 90000
result 4 1 10000
preview 2 60000 40000 3000 20000
