import ./samples { any_of, can_fit, fits, once_each, random_caps }

// Searches in slices of growing work, as the solver does.
fn search_fully(choices: [Choices], caps: [Cap]) -> Finding {
  var open = copy choices, guide = Guide(choices, caps, 1, () => false), work = 10
  loop {
    guide.work_left = work
    finding = explore(edit open, caps, edit guide, () => false)
    if finding != :undecided { return finding }
    work *= 2
  }
}

test "the search finds a menu exactly when there is one" {
  (choices, caps) = random_caps(u64(each(0..300)))
  match search_fully(choices, caps) {
    :menu(menu) => expect fits(choices, caps, menu)
    else => expect not can_fit(choices, caps)
  }
}

test "five dishes fill five slots, but not six" {
  expect search_fully(any_of(5, 5), once_each(5, 5)) is :menu(_)
  expect search_fully(any_of(5, 6), once_each(5, 6)) == :no_menu
}

test "a search that's told to stop is undecided" {
  var choices = any_of(5, 6), guide = Guide(choices, once_each(5, 6), 1, () => false)
  guide.work_left = 1 << 40
  expect explore(edit choices, once_each(5, 6), edit guide, () => true) == :undecided
}
