# A smallholding. Everything is in metres, with x to the east and y to the north.
stake: 0,0
rope: 13

building Barn: 3,2 10,2 10,7 3,7
building Hen house: -7,-5 -4,-6 -3,-3.5 -6,-2.5
post Apple tree: -4,5 radius 0.5
post Trough: 6,-5 radius 0.8

bed Roses: 5,7 9,7 9,9 5,9
bed Cabbages: -14,-8 -10,-9 -9,-6 -13,-5
bed Beans: 14,-3 17,-3 17,3 14,3
