// What exchanging two days does to a menu whose servings may be in any order.
part of menus

internal proof fn counts_are_exchanged(menu: [Serving], a: Day, b: Day, serving: Serving) {
  claim with_days_exchanged(menu, a, b).count_of(serving) == menu.count_of(exchanged(serving, a, b))

  if menu.size > 0 { counts_are_exchanged(menu[..menu.size - 1], a, b, serving) }
}

internal proof fn exchanging_again_undoes(menu: [Serving], a: Day, b: Day, swapped: [Serving]) {
  require is_permutation(swapped, with_days_exchanged(menu, a, b))
  claim is_permutation(with_days_exchanged(swapped, a, b), menu)

  prove every serving: Serving {
    with_days_exchanged(swapped, a, b).count_of(serving) == menu.count_of(serving)
  } by {
    // Each exchange has as many of a serving as the menu before it had on the other day.
    counts_are_exchanged(swapped, a, b, serving)
    counts_are_exchanged(menu, a, b, exchanged(serving, a, b))
  }
}
