# Notes

## Open questions about the spec
- **Is "the speed limit given" one number, or one for each link?** Taken as one for the whole trace:
  the fastest that the vehicle can go.
- **What are the units?** Meters and meters a second, on a flat plane. Latitude and longitude have
  to be projected first.
- **Does "planar" forbid links that cross?** Taken to mean only that positions are on a plane. Links
  may cross, as at a bridge, and they join only where they share a node.

## Rules that must always hold
1. My route is connected, and runs only along links that I supplied. No link is invented.
2. My route never goes the wrong way along a one-way link.
3. My route never needs more speed than the limit that I gave.
4. Each of my readings is matched, rejected as an outlier or placed in a gap, and only one of those.
5. A matched reading is snapped to a place that's on its route, and near where it was read.
6. Where no plausible connection exists, the route is split, and I'm told of the gap.
