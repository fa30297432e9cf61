title Pair practice
pilot Ann at -2
pilot Bo at 2
all: line up 16
all: loop clockwise around 0,16
unwind
all: line down 16
