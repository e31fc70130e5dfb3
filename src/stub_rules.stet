// What trimming stubs may change in a matching.

import ./matching { Matching }
import ./route { Route }
import ./route_rules { distance_mm }

// Only the routes and the forks differ, and with a `max_stub` of 0 nothing does.
pub spec fn only_trims(after: Matching, before: Matching, max_stub: F64) -> Bool {
  identical(after, Matching { ..before, routes: after.routes, forks: after.forks })
    and after.routes.size == before.routes.size
    and (every r, route in before.routes { is_trimmed_from(after.routes[r], route) })
    and if max_stub == 0.0 { identical(after, before) }
}

// It has no new step, so no new link. It's no longer, and it has the same readings.
pub spec fn is_trimmed_from(after: Route, before: Route) -> Bool {
  (every step in after.steps { before.steps.has(step) })
    and distance_mm(after.steps) <= distance_mm(before.steps)
    and after.snaps.size == before.snaps.size
    and every s, snap in before.snaps { after.snaps[s].reading == snap.reading }
}
