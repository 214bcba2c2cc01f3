import ./novelty { count_new }
import ./samples { any_of, every_menu, fits, once_each, random_caps, random_former }

// Searches in slices of growing work, up to this much.
fn search(former: Former, budget: Int, choices: [Choices], caps: [Cap], most_work: Int) -> Finding {
  var open = copy choices, guide = Guide(choices, caps, 1, () => false), scout = Scout(caps)
  var work = 10
  while work <= most_work {
    guide.work_left = work
    finding = explore_within(former, budget, edit open, caps, edit guide, edit scout, () => false)
    if finding != :undecided { return finding }
    work *= 2
  }

  :undecided
}

test "the search finds a menu within the budget exactly when there is one" {
  seed = u64(each(0..300))
  (choices, caps) = random_caps(seed)
  former = random_former(seed)
  counts = every_menu(choices)
    .filter(menu => fits(choices, caps, menu))
    .map(menu => count_new(former, menu))
  for most in 0..=5 {
    match search(former, most, choices, caps, 1 << 40) {
      :menu(menu) => expect fits(choices, caps, menu) and count_new(former, menu) <= most
      :no_menu => expect counts.all(count => count > most)
      :undecided => panic("it had work enough")
    }
  }
}

test "twenty separate faults are shown to take twenty changes, with hardly any search" {
  former: Former = List.filled_by(40, slot => [slot / 2])
  caps = once_each(40, 40)
  expect search(former, 19, any_of(40, 40), caps, 10) == :no_menu
  expect search(former, 20, any_of(40, 40), caps, 1 << 24) is :menu(_)
}
