# The classic puzzle: a goat on 10 m of rope, tied to the corner of a barn that's 8 m by 4 m.
# It grazes 85π square metres.
stake: 0,0
rope: 10
building Barn: 0,0 8,0 8,4 0,4
