# Notes

## Open questions about the spec
None.

## Rules that must always hold
README.md says where the readings can't show enough for one of these, and so gives its limits.
Ignored readings don't count in the rules on a gap's cause, forks or missing paths.

1. My route is connected, and runs only along links that I supplied. No link is invented.
2. My route never goes the wrong way along a one-way link.
3. Between any two of its readings, my route never gets a whole millimeter ahead of my limit.
4. Each of my readings is matched, rejected as an outlier or placed in a gap, and only one of those.
5. A matched reading is snapped to a place that's on its route, and no further from where it was read
   than 4 times its own noise, plus a millimeter.
6. Where no plausible connection exists, the route is split, and I'm told of the gap.
7. A vehicle that keeps to my links and my limit gets no gap just for being read often, and no gap or
   missing path just for turning back on a two-way link. But within 15% of the limit, a trail that's
   dense or turns back may still be split.
8. A vehicle that's parked on my links stays put. Its wait adds no travel and no gap, even if its
   readings are poorer there, so long as they say how poor they are. But a move back, or to and fro,
   is counted in my route's length unless it's too small to tell from its readings' noise, whether
   they're good or poor.
9. A trail that never moves faster than my limit is never reported as too fast.
10. Speeding along my links isn't reported as a missing path, with or without wild readings, unless
    the readings can't tell it from a lawful shortcut. Then the rider gets the benefit of the doubt.
11. Where a ride along my links is split for going against a one-way link, that gap is wrong way. But
    two kinds of gap never are. One has readings, and each is more than 4 times its own noise from my
    links. The other is a speeder's, and is only closed that way by throwing out readings that show
    the lawful way round.
12. A missing path follows my own readings, and only an unmapped gap has one.
13. Poor readings scattered among good ones don't hide an unmapped street that the good ones plainly
    show.
14. A fork gives me two different, lawful ways over the same readings. My route took the one that it
    says, and that one is never given as the less likely. A fork between two streets isn't left out
    because the ride turns back inside it, or ends near where it began.
15. If all of my readings have the same noise, and none is ignored, I get exactly the answer that I'd
    get by giving that noise as the option.
16. An ignored reading changes no route, fork, cause or missing path, apart from the numbering.
17. Trimming stubs changes no reading's fate, and no gap, cause or missing path. It never adds a link
    to a route, or makes it longer. With `max_stub` at 0, nothing is trimmed, and no time is spent on it.

## Other rules
Here, as in README.md, a rule about one reading takes that reading's noise, a rule about two takes the
larger, and ignored readings are left out first.

### Routes and gaps
- Coordinates have to be within ±1e9 m. A link's length is rounded up to a millimeter, and is at
  least 1 mm. The speed limit is rounded down to a millimeter a second.
- A snap isn't always the nearest point of its link. It's moved where the nearest would mean going
  backward or too fast.
- Between two readings, the vehicle is taken to have gone a shortest way. A long silence doesn't split
  a route by itself.
- Up to `max_outliers` unmatched readings at either end of a trace are outliers, and more are a gap.
  If nothing is matched, the whole trace is one gap.
- A route with a gap on each side is dropped into the gap if it's shorter than 8 times the smallest
  noise among its readings, unless the vehicle stayed there for 20 times as long as that distance
  takes at the limit.
- Poor readings are also left in the gap among good ones that fit no route for a reason other than an
  unmapped street, such as going the wrong way, unless the good ones are in a stop and near a link.

### Waiting and turning back
- A trail turns back where it goes more than 5.8 times the noise, and then comes that far back, within
  about 45 degrees of the way that it went. That doesn't count among more than six readings in one
  place, unless they spread by over 1.44 times their noise along some line.
- Readings that are taken in one place count for as much as six, however many there are, and six more
  for each time that the trail turns back among them. If their noise differs, that's at most six of
  the best, and poor ones take little from a good one's share.
- More than six readings in one place are a stop, if their root mean square distance from their mean
  is at most 1.75, with each measured in its own noise, and the trail doesn't turn back among them.
  Good readings count most toward that mean. Poor readings that are a stop by themselves still are if
  a good one was taken on the way there.
- The route stays put in a stop unless the readings clearly leave it, so real moves that small, such as
  laps of a square 3 times the noise across, may be lost. Readings that aren't seen to be a stop may
  still take a route a few times round a loop of that size.
- A stop carries on past a reading that's over 4 times the noise from it, if at least four of the next
  six come back, and no more than `max_outliers` in a row are that far. One that's over 8 times the
  noise away isn't counted as part of the stop.
- Poor readings between two good ones are treated much like a stop, however few they are, if noise could
  explain their scatter, and the vehicle had time to get to their mean and park. The good ones have to
  be within 4 times the poor noise of there, and of each other.

### Causes
- A gap has one cause. If it's partly the wrong way, and partly off the map for more readings than can
  be outliers, it's `:unmapped`, and its missing path covers both parts. Going the wrong way at more
  than the limit is usually `:too_fast`.
- A speeder's lawful way round comes from matching the whole trace with one-way links obeyed. It counts
  even if going against one would fit the readings better.
- Where README.md gives no allowance, a reading outruns the limit only by over a micrometer.
- "More speed" is 4 times the limit, with one-way links open in both directions. It's any speed if the
  trail across the gap jumps, or gets ahead of the limit by over 8 times the noise in 1, 2, 4 or
  another power of two readings.
- Where wild readings break a speeder's trail, a stretch keeps to the links if each of its readings is
  within 4 times the noise of one. Up to `max_outliers` may be further if the stretch is cut off from
  both ends of its gap, or if the rider plainly sped in that gap, which also rules out a shortcut. That
  means outrunning the limit by over 4 times the noise, between two readings that are near links.

### Forks
- Forks may share readings, though they don't overlap along the route. Doubt about the direction along
  one link isn't a fork.
- A `doubt_odds` of 1 reports no fork. Another way that scores better than the route, but isn't a
  shortest way or can't keep up with later readings, is a toss-up.

### Trimming stubs
- Trimming comes last, so the rules above on a route's length and its way between readings are about
  the untrimmed route.
- A trimmed stub's snaps go on the end of the step before it, or on the route's start if there's none.
- A fork is dropped if trimming leaves its `taken` with no link, or the same links as its other way.
  Its odds aren't changed.
