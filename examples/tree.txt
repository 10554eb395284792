# Two forks and five finales, with too little green.
floor 4200 2600

stock white 60
stock red 300
stock orange 200
stock green 40
stock purple 200
stock teal 260 18a999

speed 12 980
speed 20 890
speed 30 690

path trunk white 150,1300 550,1300
path rim red after trunk 800,150 4000,150 4000,1300
path hub orange after trunk 1900,1300
path upper purple after hub 2400,750 3500,750
path center green after hub 3400,1300
path lower purple after hub 2400,1750 3600,1750
path edge teal after trunk 800,2480 3000,2480
