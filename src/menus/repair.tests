import ./problem { Choices }
import ./samples { any_of, can_fit, fits, once_each, random_caps }

fn repaired(choices: [Choices], caps: [Cap], work: Int) -> List<Int>? {
  matrix = Matrix(choices, caps, () => false)
  var repair = Repair(matrix, caps, 1, () => false)
  repair.run(matrix, caps, work, () => false)
}

test "repair finds a menu for a small problem exactly when there is one" {
  (choices, caps) = random_caps(u64(each(0..200)))
  match repaired(choices, caps, 100_000) {
    some(menu) => expect fits(choices, caps, menu)
    none => expect not can_fit(choices, caps)
  }
}

test "repair fills 40 slots with 40 dishes, each served once" {
  menu = repaired(any_of(40, 40), once_each(40, 40), 1_000_000) else panic("there's a menu")
  expect Set.of(menu).size == 40
}

test "repair stops when it's told to" {
  caps = once_each(5, 6)
  matrix = Matrix(any_of(5, 6), caps, () => false)
  var repair = Repair(matrix, caps, 1, () => false)
  expect repair.run(matrix, caps, 1 << 60, () => true) is none
}
