// Whether a trail goes faster than the limit. This goes by the readings, since snaps may be far
// from where the vehicle was.

import ./cause_rules { outruns, outruns_past_noise }
import ./gaps { keeps_to }
import ./model { Model }
import ./trace { Options, Reading }

// How far past the limit a trail has to get for that to count.
// - at_all: past what rounding could do to a trail that's exactly at the limit.
// - past_noise: further than noise may carry a reading.
// - out_of_reach: so far that the two readings can't be of one vehicle, so the trail jumps.
// - plainly: so far that the vehicle may have been going at any speed.
internal type Excess = at_all | past_noise | out_of_reach | plainly

// In meters.
internal const rounding = 1e-6

table allowance(excess: Excess, noise: F64) -> F64 {
  :at_all       | _ => rounding
  :past_noise   | _ => 4.0 * noise
  :out_of_reach | _ => 6.0 * noise
  :plainly      | _ => 8.0 * noise
}

// Whether two readings are further apart than the limit allows, by more than this excess.
internal fn gets_ahead(from: Reading, to: Reading, excess: Excess, options: Options) -> Bool {
  in_time = options.speed_limit * (to.time - from.time).float_seconds()
  from.position.distance_to(to.position)
    > in_time + allowance(excess, options.noise_between(from, to))
}

internal fn is_in_reach(from: Reading, to: Reading, options: Options) -> Bool {
  not gets_ahead(from, to, :out_of_reach, options)
}

// Whether some reading in a span gets ahead from the one before it.
internal fn has_fast_step(span: (Int, Int), excess: Excess, model: Model) -> Bool {
  spec readings = model.readings
  spec limit = model.options.speed_limit

  claim if excess is :at_all and keeps_to(limit, readings) { not result }
  claim if excess is :at_all {
    result == any at in 1..readings.size {
      span.0 < at <= span.1 and outruns(readings[at - 1], readings[at], limit, 1e-6)
    }
  }

  claim if excess is :past_noise {
    result == any at in 1..readings.size {
      span.0 < at <= span.1 and outruns_past_noise(readings[at - 1], readings[at], model.options)
    }
  }

  any_step(span, at => is_fast_step(at, excess, model))
}

// The same, with both of the readings near links. So a jump to a wild reading seldom counts.
internal fn has_fast_step_on_the_map(span: (Int, Int), excess: Excess, model: Model) -> Bool {
  any_step(span, at => {
    is_fast_step(at, excess, model) and model.is_near_a_link(at) and model.is_near_a_link(at + 1)
  })
}

// A step is from a reading to the next, and is known by the first of them.
fn any_step(span: (Int, Int), is_wanted: fn(Int) -> Bool) -> Bool {
  for at in span.0..span.1 {
    if is_wanted(at) { return true }
  }

  false
}

fn is_fast_step(at: Int, excess: Excess, model: Model) -> Bool {
  gets_ahead(model.readings[at], model.readings[at + 1], excess, model.options)
}
