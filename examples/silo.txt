# The harder puzzle: the goat is tied to the side of a round silo.
stake: 0,-5
rope: 15
post Silo: 0,0 radius 5
bed Tulips: -2,9 2,9 2,11 -2,11
