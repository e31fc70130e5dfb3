// A gap's trail, cut wherever it jumps.

import ./gaps { Gap }
import ./outrunning { gets_ahead, is_in_reach }
import ./trace { Options, Reading }

// The numbers of one or more readings that the vehicle could have passed in turn, if it had no need
// of links. It skips wild readings, but no more in a row than could be outliers.
internal data Stretch { numbers: List<Int> }

// The first and last readings.
internal fn Stretch.span(self) -> (Int, Int) { (@numbers[0], @numbers[@numbers.size - 1]) }

// Whether it has every reading of the gap, and the matched one on each side.
internal fn Stretch.is_all_of(self, gap: Gap) -> Bool {
  (first, last) = gap.span()
  @numbers.size == last - first + 1
}

// Whether it gets plainly ahead of the limit, over any number of readings. A ride may come back to
// where it began, so this compares those that are 1, 2, 4 and so on apart.
internal fn Stretch.pulls_far_ahead(self, readings: [Reading], options: Options) -> Bool {
  var apart = 1
  while apart < @numbers.size {
    for i in apart..@numbers.size {
      (from, to) = (readings[@numbers[i - apart]], readings[@numbers[i]])
      if gets_ahead(from, to, :plainly, options) { return true }
    }

    apart *= 2
  }

  false
}

// The stretches of a gap's readings, with the matched reading on each side of it.
internal fn stretches_of(gap: Gap, readings: [Reading], options: Options) -> List<Stretch> {
  var (next, last) = gap.span()
  var stretches = List<Stretch>()
  while next <= last {
    stretch = first_stretch((next, last), readings, options)
    next = stretch.span().1 + 1
    stretches.push(stretch)
  }

  stretches
}

// It goes from the first reading of a span, as far as it can within that span.
internal fn first_stretch(span: (Int, Int), readings: [Reading], options: Options) -> Stretch {
  (first, last) = span
  var numbers: List<Int> = [first], at = first
  while at < last {
    ahead = readings[at + 1..min(at + 1 + options.max_outliers, last) + 1]
    skipped = ahead.find_where(next => is_in_reach(readings[at], next, options)) else break
    at += 1 + skipped
    numbers.push(at)
  }

  Stretch { numbers }
}
