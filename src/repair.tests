import random
import ./model
import ./reader
import ./solver

// The solver judges each variation here, and is itself compared with the model in solver.tests.
test "settles whatever can be settled, by the smallest single change if there is one" (seed: u64) {
  var rng = random.new(seed)
  for extras in model.mix(plain: 20, warp: 20, warp_and_top: 10, top: 10) {
    design = model.with_extras(model.small_design(edit rng), extras, edit rng)
    if solver.solve(design) is :solved(_) { continue }
    workable = model.variations(design).filter(((varied, _)) => solver.solve(varied) is :solved(_))
    remedy = settle(design, 2, max_trials)
    :settled(found) = remedy else {
      expect remedy == :impossible and workable.is_empty()
      continue
    }

    changed = changes.apply(design, found)
    expect workable.any(((varied, _)) => varied == changed)
    for dropped in found {
      partly_changed = changes.apply(design, found.filter(each => each != dropped))
      expect not workable.any(((varied, _)) => varied == partly_changed)
    }

    singles = workable.filter(((_, amounts)) => amounts.size == 1)
    if singles.map(((_, amounts)) => amounts[0]).min() is some(smallest) {
      expect singles.has((changed, [smallest]))
    }
  }
}

test "changes that aren't needed are left out" {
  design = reader.read_design("""
    length 100
    pattern gold
      block a 10
    pattern green
      block a 11 adjustable 10 to 12
    pattern red
      block a 7 adjustable 5 to 9
      block b 7 adjustable 5 to 9
    strips gold green red
    align 1 a with 2 a
    """)
  needed = Change { pattern: 1, block: 0, length: 1_000_000 }
  var proposed = List.filled_by(2, block => Change { pattern: 2, block, length: 800_000 })
  proposed.insert(each(0..3), needed)
  expect without_needless(design, proposed) == [needed]
}

test "the last resorts are one block in finer steps, and then halves unless they're ruled out" {
  fine: List<(Method, Length)> = [(:one_block, 25_000), (:one_block, 10)]
  halves: List<(Method, Length)> = [
    (:nearby_pair(200_000), 50_000),
    (:nearby_hub(200_000), 50_000),
    (:nearby_pair(400_000), 50_000),
    (:nearby_hub(400_000), 50_000),
  ]
  expect last_resorts(none, [25_000, 10]) == fine + halves
  expect last_resorts(50_000, [25_000, 10]) == fine
}
