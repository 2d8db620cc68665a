# The corners, in order round the field. x is east and y is north.
corner A 0 0
corner B 120 0
corner C 130 70
corner D 70 45
corner E 10 80

road A B
road B C
frontage 15

direction 0 1    # north to south
direction 1 0    # east to west
direction 1 2

share 1/2 Ann
share 1/3 Bo
share 1/6 Cy
