# Reviews
Bugs 1, 2, 3, 5 and 6 below have been fixed, and are tests now. The owner decided that bug 4's answer
is right, and that everything under "For the owner to decide" stays as it is.

## 2027-01-09, of commit 538e553
I called the package from a program that isn't committed, and tried:
- 186,000 random traces on small tangled maps, with stops, one-way and doubled links, mixed noise,
  repeated readings, far-off coordinates and `max_stub` up to 1e9. None panicked, so each answer
  passed the package's own check.
- Rides with a known route: lawful ones read every 0.1 to 15 s, U-turns, speeding, wild readings,
  unmapped streets and the wrong way.
- Ties and large input: an exact grid, 100 km between two lanes, a day parked, a `max_outliers` of
  1,000, and a long silence on 2 million links.

I found four bugs. None is in trimming. Below, positions are in meters, links are two-way, readings
are exact and numbered from 0, and the first is at the ride's start, at time 0. The limit is 9, the
noise is 5, and the other options have their defaults.

### Bug 1: three wild readings turn speeding on mapped streets into a missing path
- **Input:** Links 0 to 4 join (0, 0), (300, 0), (300, 500), (400, 500), (400, 0) and (700, 0), in
  that order. Ride them at 5 m/s on links 0 and 4, and at 20 m/s on the others, with a reading every
  second (176 readings). Move readings 70, 71 and 72 to (0, 1000).
- **Right answer:** No missing path, and a `:too_fast` gap, as without the wild readings. Rule 8 in
  NOTES.md says that speeding along the map's links isn't a missing path, unless the readings can't
  tell it from a lawful shortcut. These lie exactly on the links, at over twice the limit.
- **What it did:** Gap 63..113 is `:unmapped`. It has a missing path of 41 points, from reading 73 to
  113, which follows links 1, 2 and 3 for 800 m. Nothing is `:too_fast`.
- **How often:** In a town of 80 m blocks, with noise and speeding at 15 or 20 m/s, 72 to 100 rides
  in 100 got a missing path after three wild readings in a row. With two or none, no ride did.

### Bug 2: doubling back on a two-way street is reported as a missing path
- **Input:** One link, from (0, 0) to (600, 0). At 5 m/s, ride to x = 300, wait for 30 s, ride back to
  x = 255, and ride on to x = 600. There's a reading every second (169 readings).
- **Right answer:** One route of about 690 m, with no gap and no missing path. Every reading is on the
  link, the ride is lawful, and U-turns are allowed. SPEC.md splits a route where no plausible
  connection exists. The same ride gets one route without the wait, or with a reading every 3 s.
- **What it did:** Two routes, of 295 m and 340 m, with an `:unmapped` gap between readings 94 and 95.
  Its missing path is from reading 94, at (280, 0), to 95, at (275, 0). It leaves link 0, and rejoins
  link 0.
- **How often:** With noise of 5 added, up to 14 rides in 100 that wait and go back 30 to 55 m. If the
  readings are better than the option says (2 m), it's up to 68 in 100.

### Bug 3: a cart that shuttles 40 m has nearly all of its travel dropped
- **Input:** The same link. At 5 m/s, go back and forth between x = 100 and x = 140, 39 times in all,
  with a reading every 3 s (105 readings). They begin at x = 100, 115, 130, 135, 120, 105 and 110.
- **Right answer:** A route of 1,300 to 1,560 m. The readings alone cover 1,300 m, and the cart went
  1,560 m. NOTES.md lets real moves be lost in a stop, whose readings spread by at most 1.75 times the
  noise. These spread by 2.37 times it, and no seven or more in a row spread by under 2.
- **What it did:** One route of 40 m. Every reading is matched, and there's no gap, outlier or fork to
  warn of it. With noise added, the median is 292 m. With a reading every second, it's 1,560 m.

### Bug 4: a long shortcut that's ridden a little over the limit gets no missing path
- **Input:** Links run from (0, 0) to (300, 0), and from (700, 0) to (1000, 0). Three more join them,
  by way of (300, 200) and (700, 200). Ride straight from (0, 0) to (1000, 0), at 6 m/s on the links
  and 10 m/s between them, with a reading every second.
- **Right answer:** An `:unmapped` gap with a missing path. README.md says: "A rider who speeds through
  a real shortcut, by less than the allowance at each reading, gets a missing path and isn't
  `:too_fast`." Each reading is 1 m over the limit, and the allowance is 20 m. (README.md also says
  that a path's end readings are within reach of each other, and these aren't. Both can't hold.)
- **What it did:** Gap 52..89 is `:too_fast`, with no missing path, so 400 m of unmapped street isn't
  reported. It's reported at 9 m/s, or if the shortcut is 200 m long.

### For the owner to decide
README.md or NOTES.md allows each of these, or is silent, but each could hurt a user.
- **Sparse readings blame lawful riders, and hide things.** In a town of 90 m blocks with a third of
  its links one-way, at 6 m/s with a reading every 15 s, an unmapped street got no gap in 230 of 294
  rides. Of the 64 gaps, 50 were `:wrong_way`, where README.md's towns gave about a third. A real
  wrong way got no gap in 233 of 294. With a reading every 4 s, all were found, with the right cause.
- **A street that's drawn as two opposite one-way links makes speeders `:wrong_way`.** On a map drawn
  wholly like that, 200 rides at 10 m/s, read every 8 s, got 48 such gaps. With two-way links they got
  none, though they still got 50 `:unmapped` gaps for streets that are on the map.
- **Times in whole seconds break up a trace that's read more often.** A lawful cart at 2 m/s, with a
  limit of 4, a noise of 0.1 and five readings a second, got 50 routes in 300 m, 48 `:too_fast` gaps
  and a missing path. Readings that share a time are taken to be in one place.
- **Riding midway between two links that don't join gives missing paths.** With the links 8 m apart
  for 10 km, all 50 noisy rides got one. None did if it kept to one link.
- **Some side streets are still listed after trimming.** In the ticket's case 3, if the side street
  has nodes at 5 and 10 m, the route keeps 20 m of it, since whole links are no stubs. With the wait
  25 m up the street and a `max_stub` of 30, nothing is trimmed, by rule 16. The ticket names only
  two kinds of stub that stay.
- **Some maps are slow.** Twenty readings with a noise of 30, and a silence of 56 km in the middle,
  took 16 s on 2 million links. One stray, unconnected link beside the later ten made it 45 s. Links
  of 2 m took 150 times as long as links of 80 m, with a reading a minute.

## 2027-01-09, of commit 6b511ea
The code is the same as in the review above, so I looked where that one didn't. I called the package
from a program that isn't committed, and tried:
- Forks: exact ties, with U-turns, waits and gaps in them, and cart trips up warehouse aisles. On
  5,000 town rides, I compared the forks with the cost of matching again without a link of the route.
  Of 840 forks with odds of 2 or less, none was really over 100. But some forks are missing.
- Mixed noise: lawful rides with noises from 0.03 to 30 and ignored spells, none of which was split,
  and rule 18 on 4,088 unmapped streets, all of which were found. Poor spells on a warehouse's map of
  2 m links are slow, as README.md warns, at about 0.1 s a reading.
- The wrong way, speeding and unmapped streets, alone and a block apart, with waits, drifting errors,
  short links, and other values of `max_outliers` and `max_detour`. The causes were nearly always
  right, though speeding in short bursts between waits often got no gap.
- Rule 13 with U-turns, at up to 20 readings a second, and silences of up to 10 minutes.
- 212,000 random traces with a wide range of options, on maps with loops and links of no length. None
  panicked. README.md's example prints what it says, and the demo runs.

I found two more bugs, both in forks. Each gives a guess as if there were no doubt. The cases are
written as in the review above.

### Bug 5: a trip up one of two side streets gets no fork, if the ride then carries on
- **Input:** Links 0 to 2 join (0, 0), (296, 0), (304, 0) and (600, 0), in that order. Link 3 runs from
  (296, 0) to (296, 200), and link 4 from (304, 0) to (304, 200). At 5 m/s, ride from (0, 0) to
  (300, 0), up to (300, 200), back to (300, 0) and on to (600, 0), with a reading every second (201
  readings).
- **Right answer:** A fork between links 3, 3, 1 and links 1, 4, 4, with odds of about 1. The map and
  the readings are symmetrical about x = 300. README.md reports a fork "if the way taken is less than
  this many times as likely as another", and NOTES.md lets a fork's two ways share links. The doubt is
  about which street was ridden, and not about the U-turn. There is a fork if the ride ends at
  (300, 200), or goes back to (0, 0).
- **What it did:** One route, on links 0, 3, 3, 1 and 2, and no fork. That's also so with a
  `doubt_odds` of 1e6, and with a reading every 4 or 10 s.
- **How often:** I sent a cart 20 m up an aisle, out again and onward, at 1.5 m/s with a limit of 3.
  The aisles were 2.5 m apart, the noise was 2, and there was a reading every 5 s. Of 1,000 trips, 158
  listed the wrong aisle, and none of those had a fork. When the cart went right through the aisle,
  223 were wrong, and a fork named the right aisle in 174 of them.

### Bug 6: a fork of any length is dropped if the ride ends near where the fork began
- **Input:** Link 0 runs from (0, 4) to (1000, 4), and link 1 from (0, -4) to (1000, -4). At 5 m/s, ride
  from (100, 0) to (900, 0) and back, with a reading every second (321 readings).
- **Right answer:** A fork between links 0, 0 and links 1, 1, with odds of 1, since every reading is
  midway between the two. NOTES.md leaves out doubt about a route's first or last 20 m, but this is
  about all 1,600 m. There is such a fork if the ride back stops at x = 125.
- **What it did:** One route of 1,600 m on link 0, and no fork, even with a `doubt_odds` of 1e6. It's
  the same for a 2 km lap between two ring roads, which has no U-turn, and for a ride that ends at the
  junction where the two lanes part. So it hits rounds that come back to their depot.
- **How often:** I rode 300 m out and back on one of two lanes 4 m apart, with noise added and a reading
  every 12 s. Of 1,000 rides, 98 got the wrong lane, and none of those had a fork. When the ride ended
  60 m short of its start, 94 got the wrong lane, and 79 of those had one.

### For the owner to decide
README.md or NOTES.md allows each of these, but each could hurt a user.
- **A silence can blame a lawful rider, or the map.** Take a block with corners at (0, 0) and
  (300, 100), whose south side is one-way to the east. Ride lawfully round it from (0, 0) and along
  that side again, at 5 m/s, with no readings between 40 and 180 s. That gets a `:wrong_way` gap with
  no readings. In towns, 5 of 500 rides with a 10 minute silence got one. Likewise, a 1.9 km way round
  by a bridge becomes a missing path across 100 m of river, if its readings are absent or ignored.
  `max_detour` takes no account of the time that has passed.
- **A cart that's read every 20 s loses one aisle in five.** It went up and down 60 m aisles that are
  3 m apart, at 1.5 m/s with a limit of 3 and a noise of 0.1. Each aisle had two readings. A fifth of
  the readings were rejected, and 405 of 2,000 aisles weren't listed, with no missing path. Read every
  10 s, it lost none, and with a `max_detour` of 20 it lost one. README.md warns of sparse trails only
  for unmapped streets.
- **Another way that begins with a U-turn is no fork, though it uses other streets.** Links join
  (-300, 0) to (0, 0), and (50, 100) to (50, 400), and go round the square between (0, 0) and
  (100, 100). Readings are at (-200, 0), (50, 0) and (50, 200), at 0, 50 and 110 s. The route goes on
  round the east side. Turning back to take the west side is just as long, and the route is only 7.4
  times as likely, but there's no fork. NOTES.md says that doubt about a U-turn isn't one.
