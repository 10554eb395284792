# Reviews

## 2027-01-07, at b6378d2

Four bugs. I found no panic, lost file, overlap, overspent color or unreported timing gap.

I tried:
- 16,000 random designs, with odd tiles, spacers and fixed paths. Those that finished together were
  run again with an exact stock and a short one. A quarter went through test/rules.py's checks.
- `fix` at and past the ends of the measured gaps, odd numbers, and names with markup or emoji.
- The club's file cut at every byte, doubled, in other encodings and line endings, and piped in. The
  list and the picture as designs. Pictures named by hard, soft, dangling and looping links.
- Points 1 km out, a chain of 200 paths, displays of up to 640,000 tiles, and a picture in a browser.

### Bugs, worst first

The designs for the first three begin with these lines:

    stock red 5000
    speed 10 940
    speed 14 980
    speed 32 660
    path trunk red 0,0 400,0

**1. Two paths that cross at a right angle get a plan, with no warning.**

    path a red after trunk 700,-300 1020,-300 1020,600
    path b red after trunk 600,300 1700,300
    fix a 32
    fix b 32

- Right: exit 1, naming the place, near 1020,300. README.md says "Paths can't cross", and NOTES.md
  leaves to the spacing just those that "only graze". Without the `fix` lines it's refused.
- Did: exit 0, with a list and a picture. `--tiles` shows tile 80 of b struck at 1.523 s, and falling
  between tiles 53 and 54 of a. It then lies 1.3 mm in front of tile 53, which is still counted on to
  strike tile 54 at 2.398 s. Of 660 such crossings, moved about a little, 33 were accepted.

**2. A long straight gets no zigzag if it's drawn as several paths,** as it has to be for stripes of
color, or to fix a part of it.

    path long red after trunk 800,-1500 4500,-1500
    path a red after trunk 700,200
    path b red after a 1150,200
    path c red after b 1600,200
    path d red after c 2050,200
    path e red after d 2450,200

- Right: within the tolerance. README.md asks for a straight of 350 mm, away from forks and with free
  floor beside it. Each of b to e is one, of 400 or 450 mm. As one path, they land 0.1 ms early.
- Did: no zigzag, and 2339.2 ms OVER with 4,686 tiles left. The advice asks for "a straight of 335
  mm, clear of forks", which she has. In another try, a straight between a and a fixed finale got no
  zigzag at 500 mm, and got one at 510.

**3. A delay that two finales need doesn't all go on the path that they share, and one lands early.**

    path long red after trunk 800,-1500 4500,-1500
    path a red after trunk 700,300 2900,300
    path b red after a 3300,150
    path c red after a 3180,450

- Right: within the tolerance. NOTES.md says "A delay that several finales need goes on the path that
  they share", and a has the room and the stock. Adding `fix b 14`, which only keeps b as drawn,
  gives such a plan, 4.9 ms apart.
- Did: widened b's gap to 28.59 mm, and left c 150.0 ms early, OVER, with 4,641 tiles left. As drawn,
  c was only 111 ms ahead of b.

**4. A large display with a short stock takes minutes.** This prints two fields of rows, 200 mm apart:

    def field(rows, side):
        return " ".join(f"{x},{side * (1000 + 200 * row)}"
                        for row in range(rows) for x in [1000, 65000][::(-1) ** row])
    print("stock red 490000")
    print("speed 10 940\nspeed 14 980\nspeed 20 890\nspeed 26 780\nspeed 32 660")
    print("path t red 0,0 400,0")
    print("path a red after t", field(160, -1))
    print("path b red after t", field(48, 1))

- Right: about 30 s at most. README.md gives 6 s for a million tiles, and up to ten times that with a
  timing gap. Here, one plain path of 270,000 tiles took 1 s.
- Did: took 183 s, or 13 s with a stock of a million. With 100 and 30 rows of 40 m, and a stock of
  190,000, it took 67 s.

### For the owner to decide

These are gaps that README.md, NOTES.md or the ticket allow, but that could hurt. The first two begin
with the five lines above and path `long`.

- **Should a fixed finale be slowed further back, when the path just before it has no room?** This is
  655.3 ms OVER, and says that d is fixed. Adding `fix c 14` lands it 7.6 ms apart.

      path a red after trunk 700,300 1900,300
      path b red after a 2200,0 3800,0
      path c red after a 2200,600
      path d red after c 3700,600
      fix d 20

- **Should "Path d is fixed, so it can't be slowed" hide a short stock?** With a stock of 260, that's
  all that this says of a gap of 2821.9 ms. With 400 it lands 0.1 ms apart, and d is still fixed.

      path a red after trunk 700,300 1900,300
      path d red after a 3000,300
      fix d 14

- **May closing gaps take up nearly all of a path?** With speeds for just 19 and 20 mm, `spacers 20`
  and one path of 703 mm fixed at 20, one tile has the spacer and 25 have a closing gap of 19 mm.

## 2027-01-07, second review, at cc8c2c8

Three new bugs, and a wider way into the crossing bug above. The code is the same as it was then. I
found no panic, no lost file, and no design that was refused because of a zigzag.

I tried:
- 3,000 random designs, each again with one thing changed: a looser tolerance, one more spacer, no
  spacers, other stocks, or the tiles that the advice asks for. 2,000 more with every third stock
  from 60% of an ample plan's tiles up.
- 30,000 crowded, winding designs with odd tiles, and 5,000 forks of two to six branches at all angles.
- README.md's figures for a zigzag's room, a fork of 200 branches, and 400 forks in a row.
- 9.9 million tiles on one path, which took 26 s and 11 GB.
- A full disk for the list, a size limit on the picture, a pipe or a folder as the picture, the
  picture as its own design through standard input, and names that aren't UTF-8.

### Bugs, worst first

Unless they're given in full, the designs begin with these lines:

    stock red 5000
    speed 10 940
    speed 14 980
    speed 32 660
    path trunk red 0,0 400,0
    path long red after trunk 800,-1500 6500,-1500

**1. Crossing paths get a plan without any `fix` line.** This widens bug 1 above.

    path a red after trunk 700,-300 1013,-300 1013,2500
    path b red after trunk 600,307 3000,307

- Right: exit 1, naming the place, near 1013,307. README.md says "Paths can't cross".
- Did: exit 0, and "within the tolerance". Tile 492 of b is struck at 1.543 s, and falls between tiles
  390 and 391 of a, which is counted on to topple through there at 2.752 s. Of 1,500 such crossings,
  moved about a little, 178 were accepted.

A path may cross itself too. This whole design is accepted, and tile 26 falls between 74 and 75:

    stock red 5000
    speed 10 700
    speed 32 900
    path a red 0,0 1500,0 1500,515 1010,515 1010,-500

**2. Owning more tiles turns a plan that finishes together into one that doesn't.** In full:

    stock red 500
    speed 8 600
    speed 16 980
    speed 32 800
    path trunk red 0,0 400,0
    path a red after trunk 800,-400 3200,-400
    path b red after trunk 1300,0 2100,0
    path c red after trunk 800,400
    path d red after c 1700,400 4900,400

- Right: within the tolerance. With `stock red 466` it lands 0.1 ms apart, and she can build that plan
  from 500. So there's room and stock, and the stock isn't "a few tiles short".
- Did: 653.8 ms OVER, with 24 tiles left. It says that closing the gap takes about 14 more tiles, and
  14 more change nothing. Every stock from 484 to 554 is OVER. Of the 2,000 designs, 7 did this.

**3. Spare tiles aren't shared among early branches that follow a short path.** Make the stock 640.

    path a red after trunk 650,150
    path b red after a 1100,0 2500,0
    path c red after a 1100,1000 2500,1000
    path d red after a 700,2000 700,3000

- Right: b, c and d about equally early. NOTES.md says "Spare tiles that can't close the gap are shared
  among the early branches". Adding `fix a 32` gives such a plan, with all three 753.6 ms early.
- Did: b and c land 0.1 ms early, and d 2229.2 ms, so the gap is three times what it need be. The
  advice is off too: with a stock of 580 it asks for about 57 more tiles, and it takes 97.

**4. README.md's straight of 350 mm isn't enough for the usual tile, if she has measured a wide gap.**

    speed 40 550
    path a red after trunk 700,150 1080,150

- Right: a zigzag on this straight of 380 mm, as there is without that `speed` line, or else a
  README.md that says that its figure depends on her measured gaps. It only says "for the usual tile".
- Did: no zigzag, and 6198.1 ms OVER. The advice does give the true figure, 389 mm. With a speed for a
  gap of 2 mm, that's 486.

### For the owner to decide

- **Should a fixed path keep its color before a zigzag gets any?** It's there for its looks. Take
  `stock red 400` and `stock blue 500`, and put path a above long. Then a and its zigzag are all red,
  and long's last 64 tiles are blue.

      path a red after trunk 700,300 1700,300
      fix long 14

- **Should the advice say that rounded corners don't count toward a straight?** This has 450 mm between
  two corners. It gets no zigzag, lands 5891.1 ms early, and is told to find "a straight of 335 mm".

      path a red after trunk 700,150 700,600 1000,600

- **Should two branches be able to turn back on the same side of a fork?** Without path long, these are
  refused as too close at 501,119. They're drawn 45 degrees apart, and it's the plan's own bends that
  meet. Either one alone is accepted.

      path a red after trunk -100,860
      path b red after trunk -560,260
