// Compares the library with the model, on maps that are small and crowded enough for corners and
// edges to coincide all the time.

import random
import ../core/report { Retired }
import ./generators { doubled_plot, jumbled, random_map, rounded_map, with_take_backs }
import ./harness { Step, huge_scale, in_retiring_order, pushes, run_steps }
import ./model { Verdict, judge_all }
import ./slack_model { all_seams, seam_neighbors }

const maps_per_seed = 4

fn in_order(seams: [Verdict]) -> List<Verdict> {
  seams.sorted_by(seam => (seam.line, seam.left[0], seam.right[0]))
}

fn compare_with_model(steps: [Step], tolerance: Int, slack: Int = 0) {
  outcome = run_steps(steps, tolerance, slack)
  verdicts = judge_all(outcome.accepted, tolerance, slack)
  expect outcome.verdicts.sorted_by(verdict => verdict.line) == verdicts
  expect in_order(outcome.seams) == in_order(all_seams(outcome.accepted, slack))
  expect outcome.retired == in_retiring_order(outcome.accepted).map(lot => {
    neighbors = Set.of(lot.neighbors(verdicts) + seam_neighbors(lot, outcome.accepted, slack))
    Retired { id: lot.id, neighbors: neighbors.keys().sorted() }
  })

  huge = run_steps(steps, tolerance, slack, huge_scale)
  expect huge.verdicts.sorted_by(verdict => verdict.line) == verdicts
  expect in_order(huge.seams) == in_order(outcome.seams) and huge.retired == outcome.retired
}

test "the library agrees with the model, on tiny coordinates and on huge ones" (seed: u64) {
  set_time_limit(120s)
  var rng = random.new(seed)
  for _ in 0..maps_per_seed {
    lots = random_map(edit rng)
    compare_with_model(pushes(lots), tolerance: rng.below(5))
  }
}

test "it agrees with the model when parcels come late or repeat an id" (seed: u64) {
  set_time_limit(120s)
  var rng = random.new(seed)
  for _ in 0..maps_per_seed {
    lots = random_map(edit rng)
    stream = jumbled(edit rng, lots)
    compare_with_model(pushes(stream), tolerance: rng.below(3))
  }
}

test "it agrees with the model when there's slack, on crowded maps" (seed: u64) {
  set_time_limit(120s)
  var rng = random.new(seed)
  (lots, slack) = (random_map(edit rng), rng.between(1, 2))
  stream = if rng.chance(0.3) { jumbled(edit rng, lots) } else { lots }
  compare_with_model(pushes(stream), tolerance: slack + rng.below(3), slack)
}

test "it agrees with the model when there's slack, on maps that were rounded" (seed: u64) {
  set_time_limit(120s)
  var rng = random.new(seed)
  (lots, slack) = (rounded_map(edit rng), rng.between(1, 3))
  stream = if rng.chance(0.1) { jumbled(edit rng, lots) } else { lots }
  compare_with_model(pushes(stream), tolerance: slack + rng.below(3), slack)
}

// The model never sees a lot that was taken back, so any trace of one shows.
test "it agrees with the model when parcels are taken back, on crowded maps" (seed: u64) {
  set_time_limit(120s)
  var rng = random.new(seed)
  for _ in 0..maps_per_seed {
    (lots, slack) = (random_map(edit rng), rng.below(2))
    steps = with_take_backs(edit rng, lots)
    compare_with_model(steps, tolerance: slack + rng.below(3), slack)
  }
}

test "it agrees with the model when parcels are taken back, on maps that were rounded" (seed: u64) {
  set_time_limit(120s)
  var rng = random.new(seed)
  (lots, slack) = (rounded_map(edit rng), rng.between(1, 3))
  steps = with_take_backs(edit rng, lots)
  compare_with_model(steps, tolerance: slack + rng.below(3), slack)
}

test "it agrees with the model on plots that are recorded twice" (seed: u64) {
  set_time_limit(120s)
  var rng = random.new(seed)
  slack = rng.between(1, 3)
  lots = doubled_plot(edit rng, slack)
  compare_with_model(pushes(lots), tolerance: slack + rng.below(3), slack)
}
