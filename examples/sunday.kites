title Sunday ballet

# From left to right. The kites are laid out wider than the pilots stand.
pilot Ann at -4.5 kite -7.5
pilot Bo  at -1.5 kite -2.5
pilot Cy  at 1.5  kite 2.5
pilot Di  at 4.5  kite 7.5

distance 2
speed 9

all: line up 24
all: loop clockwise down 4

# A snake: the second turn undoes the first.
follow Di Cy Bo Ann: line right 6 then loop clockwise down 8 turns 0.5 then line left 25
follow Di Cy Bo Ann: loop anticlockwise down 3.5 turns 0.5 then line right 20
all: line up 17

# The pairs wheel opposite ways.
Ann Bo: loop clockwise around -4,18
and Cy Di: loop anticlockwise around 6,18

# Ann weaves along the row, and shaves past Di.
Ann: line up 4 then line to 0,22 then line to 2,15 then line to 7.5,17 then line right 7
wait 1
