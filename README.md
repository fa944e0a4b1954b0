# stockpile

A three-dimensional record of the truckloads tipped onto ore piles, as a library for a C program.
