import ./novelty { count_new }
import ./problem { Choices }
import ./samples { any_of, every_menu, fits, once_each, random_caps, random_former }

fn trimmed(choices: [Choices], caps: [Cap], former: Former, start: List<Int>?) -> List<Int>? {
  matrix = Matrix(choices, caps, () => false)
  var trimming = Trimming(matrix, caps, former, start, 1, () => false)
  trimming.run(matrix, caps, 0, 1_000_000, () => false)
}

test "trimming finds the fewest new servings for a small problem" {
  seed = u64(each(0..200))
  (choices, caps) = random_caps(seed)
  former = random_former(seed)
  counts = every_menu(choices)
    .filter(menu => fits(choices, caps, menu))
    .map(menu => count_new(former, menu))
  found = trimmed(choices, caps, former, none)
  expect found.map(menu => count_new(former, menu)) == counts.min()
  expect found.map(menu => fits(choices, caps, menu)) else true
}

test "from a menu that's all new, it finds its way back, and from the best, it finds nothing" {
  former: Former = List.filled_by(20, slot => [slot])
  best = List.filled_by(20, slot => slot)
  expect trimmed(any_of(20, 20), once_each(20, 20), former, best.reversed()) == best
  expect trimmed(any_of(20, 20), once_each(20, 20), former, best) is none
}
