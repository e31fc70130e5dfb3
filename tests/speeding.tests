// Telling a rider who speeds from one who takes a way that the map lacks.

import tracematch { Matching, Network, Options, match_trace }
import ./helpers { causes, map_of, ride, shaken }

const courier = Options { speed_limit: 9.0, noise: 5.0 }

const round_the_ladder: List<(Int, Int)> = [(0, 0), (140, 0), (140, 40), (0, 40)]
const through_the_passage: List<(Int, Int)> = [(0, 0), (100, 0), (100, 40), (0, 40)]

fn ladder() -> Network { map_of(round_the_ladder, "0-1 1-2 2-3") }

fn gap_ranges(found: Matching) -> List<(Int, Int)> { found.gaps.map(gap => (gap.first, gap.end)) }

// The links that each missing path leaves and rejoins.
fn joins(found: Matching) -> List<(Int?, Int?)> {
  found.missing_paths.map(path => (path.leaves_link, path.rejoins_link))
}

test "a short passage is a missing path" {
  (speed, count, gap) = each((5.0, 49, (23, 26)), (8.0, 31, (15, 16)))
  found = match_trace(ladder(), ride(through_the_passage, speed), courier)
  expect found.fates.size == count and found.routes.size == 2 and gap_ranges(found) == [gap]
  expect causes(found) == [:unmapped] and joins(found) == [(some(0), some(2))]
}

test "a corner that's cut is a missing path" {
  network = map_of([(0, 0), (160, 0), (160, 146)], "0-1 1-2")
  found = match_trace(network, ride([(0, 0), (100, 0), (160, 45), (160, 146)], 6.0), courier)
  expect found.fates.size == 47 and gap_ranges(found) == [(21, 26)]
  expect causes(found) == [:unmapped] and joins(found) == [(some(0), some(1))]
}

test "noise seldom hides a short passage" {
  var reported = 0
  for seed in 0..100 {
    found = match_trace(ladder(), shaken(ride(through_the_passage, 5.0), seed, courier), courier)
    if not causes(found).has(:too_fast) and joins(found).has((some(0), some(2))) { reported += 1 }
  }

  expect reported >= 90
}

test "speeding by less than the noise at each reading is too fast" {
  road: List<(Int, Int)> = [(0, 0), (1200, 0)]
  found = match_trace(map_of(road, "0-1"), ride(road, 12.0), courier)
  expect found.fates.size == 101 and causes(found) == List.filled(10, :too_fast)
  expect found.missing_paths.is_empty()
}

test "speeding round a block is too fast" {
  found = match_trace(ladder(), ride(round_the_ladder, 16.0), courier)
  expect found.fates.size == 21 and gap_ranges(found) == [(5, 16)]
  expect causes(found) == [:too_fast] and found.missing_paths.is_empty()
}
