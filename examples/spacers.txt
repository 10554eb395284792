# The club's display, set with three spacers.
floor 3000 1800

stock white 40
stock red 170
stock yellow 110
stock blue 120

speed 10 940
speed 14 980
speed 20 890
speed 26 780
speed 32 660

# The gaps that she can set, in mm.
spacers 14 20 32

path trunk white 120,900 520,900
path north red after trunk 900,200 2800,200 2800,750
path middle yellow after trunk 1900,900
path south blue after trunk 950,1600 2100,1600 2400,1250
