#!/bin/sh
# The examples finish together, and so does a display as wide as the coordinates allow, with and
# without spacers and fixed paths.
set -eu

cat > wide.txt <<END
stock red 10000000
speed 10 940
speed 14 980
speed 32 660
path trunk red -1000000,0 -999000,0
path long red after trunk -998000,-500000 1000000,-500000
path middle red after trunk -900000,0
path short red after trunk -998000,5000 -990000,5000
END

examples=$(dirname "$0")/../examples
{ cat "$examples/club.txt"; echo spacers 14 20 32; } > club_spacers.txt
{ cat "$examples/tree.txt"; echo spacers 12 20 30; } > tree_spacers.txt
{ cat wide.txt; echo spacers 10 12 14 17 20 24 28 32; } > wide_spacers.txt
{ cat "$examples/club.txt"; echo fix north 20; } > club_fixed.txt
{ cat wide.txt; echo fix trunk 32; echo fix long 10; } > wide_fixed.txt

for design in "$examples"/*.txt wide.txt *_spacers.txt *_fixed.txt; do
  "$PROGRAM" "$design" out.svg > list
  grep -q '^Timing gap: .* within' list || { echo "$design doesn't finish together"; exit 1; }
  [ "$(grep -c '<rect id="tile' out.svg)" = "$(head -n 1 list | cut -d ' ' -f 1)" ]
done
