# Notes

## Open questions about the spec
None.

## Rules that must always hold
1. My route is connected, and runs only along links that I supplied. No link is invented.
2. My route never goes the wrong way along a one-way link.
3. Between any two of its readings, my route never gets a whole millimeter ahead of my limit.
4. Each of my readings is matched, rejected as an outlier or placed in a gap, and only one of those.
5. A matched reading is snapped to a place that's on its route, and near where it was read.
6. Where no plausible connection exists, the route is split, and I'm told of the gap.
7. A trail that never moves faster than my limit is never reported as too fast.
8. Speeding along my map's links isn't reported as a missing path, unless the readings can't tell it
   from a lawful shortcut. Then the rider gets the benefit of the doubt.
9. A gap whose readings, one or more, are all far from my links (more than 4 times their own noise) is
   never reported as wrong way. Ignored readings don't count, here or in rules 7 to 14.
10. Where a ride along my links is split for going against a one-way link, that gap is wrong way,
    unless rule 9 or rule 14 says that it isn't.
11. A fork gives me two different, lawful ways. My route took the one that it says, and that one is
    never given as the less likely. The other covers the same readings.
12. A missing path follows my own readings, and only an unmapped gap has one.
13. A vehicle that keeps to my links and my limit gets no gap just for being read often. But a dense
    trail within 15% of the limit may still be split.
14. A speeder whose readings show the lawful way round isn't reported as wrong way by throwing those
    readings out. README.md has the three conditions.
15. If all of my readings have the same noise, and none is ignored, I get exactly the answer that I'd
    get by giving that noise as the option.
16. No reading is snapped further than 4 times its own noise, plus a millimeter.
17. An ignored reading changes no route, fork, cause or missing path, apart from the numbering.
18. Poor readings scattered among good ones don't hide an unmapped street that the good ones plainly
    show. README.md has the limit of that.
19. With `max_stub` at 0, nothing is trimmed, and no time is spent on it.
20. Trimming stubs changes no reading's fate, and no gap, cause or missing path.
21. Trimming stubs never adds a link to a route, or makes it longer.
22. A vehicle that keeps to my links, with 15% of the limit to spare, gets no gap or missing path just
    for turning back on a two-way link.
23. A move back, or to and fro, is counted in my route's length unless it's too small to tell from
    noise. README.md says how small. A parked vehicle stays put.
24. Wild readings never turn speeding along my links into a missing path. README.md says which
    readings can't be known to be wild.
25. A fork between two streets isn't left out because the ride turns back inside it, or ends near
    where it began.
26. A vehicle that's parked on my links gains no travel and no gap from its wait just because its
    readings there are poorer than those on the way, so long as they say how poor they are.
    README.md says where the readings can't tell a wait from a ride.
27. A move that's large enough to tell from its readings' noise is still counted, whether they're good
    or poor. Rule 23 says how large.

## Other rules
A rule about one reading takes that reading's noise, and a rule about two takes the larger. Ignored
readings are left out before any of these apply, apart from those that refuse a trace.
- Links may cross without joining, as at a bridge.
- Readings may share a time. The vehicle is then in the same place at each.
- A trace that's out of order, or has a position or a noise that's out of range, is refused whole,
  even if that reading would be ignored. It isn't sorted or filtered.
- Coordinates have to be within ±1e9 m. A link's length is rounded up to a millimeter, and is at
  least 1 mm. The speed limit is rounded down to a millimeter a second.
- A snap isn't always the nearest point of its link. It's moved where the nearest would mean going
  backward or too fast.
- Between two readings, the vehicle is taken to have gone a shortest way. It may make a U-turn on a
  two-way link, but only at a reading. A long silence doesn't split a route by itself.
- Up to `max_outliers` unmatched readings at either end of a trace are outliers, and more are a gap.
  If nothing is matched, the whole trace is one gap. A first or last reading that's within the noise
  of a link is never in a gap.
- A gap has no readings if the trail goes straight from one route to the next.
- A route with a gap on each side is dropped into the gap if it's shorter than 8 times the smallest
  noise among its readings, unless the vehicle stayed there for 20 times as long as that distance
  takes at the limit.
- A trail turns back where it goes more than 5.8 times the noise, and then comes that far back, within
  about 45 degrees of the way that it went. That doesn't count among more than six readings in one
  place, unless they spread by over 1.44 times their noise along some line.
- Readings that are taken in one place count for as much as six, however many there are, and six more
  for each time that the trail turns back among them. If their noise differs, that's at most six of
  the best, and poor ones take little from a good one's share.
- More than six readings in one place are a stop, if their root mean square distance from their mean
  is at most 1.75, with each measured in its own noise, and the trail doesn't turn back among them.
  Good readings count most toward that mean. The route stays put there unless the readings clearly
  leave it, so real moves that small, such as laps of a square 3 times the noise across, may be lost.
  Readings that aren't seen to be a stop may still take a route a few times round a loop of that size.
- Poor readings between two good ones are treated much like a stop, however few they are, if noise could
  explain their scatter, and the vehicle had time to get to their mean and park. The good ones have to
  be within 4 times the poor noise of there, and of each other. So such small moves may be lost too.
- Poor readings that are a stop by themselves still are if a good one was taken on the way there.
- A stop carries on past a reading that's over 4 times the noise from it, if at least four of the next
  six come back, and no more than `max_outliers` in a row are that far. One that's over 8 times the
  noise away isn't counted as part of the stop.
- Rule 18 also holds for good readings that fit no route for another reason, such as going the wrong
  way, unless they're in a stop and near a link.
- A gap has one cause. If it's partly the wrong way, and partly off the map for more readings than can
  be outliers, it's `:unmapped`, and its missing path covers both parts. Going the wrong way at more
  than the limit is usually `:too_fast`.
- Rule 14's route at 4 times the limit comes from matching the whole trace with one-way links obeyed.
  It counts even if going against one would fit the readings better. A reading outruns the limit
  there only by over a micrometer.
- A gap is `:too_fast` only if a reading outruns the limit, by over a micrometer, between the middle
  of the route before it and the middle of the route after it. "More speed" is 4 times the limit,
  with one-way links open in both directions. It's any speed if the trail across the gap jumps, or
  gets ahead of the limit by over 8 times the noise in 1, 2, 4 or another power of two readings.
- Where wild readings break a speeder's trail, a stretch keeps to the links if each of its readings is
  within 4 times the noise of one. Up to `max_outliers` may be further if the stretch is cut off from
  both ends of its gap, or if the rider plainly sped in that gap, which also rules out a shortcut. That
  means outrunning the limit by over 4 times the noise, between two readings that are near links.
- A missing path either joins two routes, or goes further than 8 times the noise from its first reading.
- Forks don't overlap along the route, though they may share readings. Doubt about a U-turn or the
  direction along one link isn't a fork, and nor is doubt about the first or last few meters of a
  route (4 times the noise of the reading there). A fork's two ways may share links, as round a block
  in each direction, or before and after a trip up a side street. Neither begins with a U-turn.
- A fork's odds are at least 1, so a `doubt_odds` of 1 reports none. Another way that scores better
  than the route, but isn't a shortest way or can't keep up with later readings, is a toss-up.
- Rule 16 outranks trimming. A stub stays whole if moving its snaps would put one further from its
  reading than that allows. Every other stub is trimmed, apart from the two kinds that always stay.
- Trimming comes last, so the rules above on a route's length and its way between readings are about
  the untrimmed route.
- A trimmed stub's snaps go on the end of the step before it, or on the route's start if there's none.
- By rule 11, a trimmed stub is also taken out of a fork's `taken`. The fork is dropped if that
  leaves no link, or the same links as its other way. Its odds and its other way aren't changed, so
  `alternative` may still list a stub.
