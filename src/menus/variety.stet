// Ranks valid menus: one is better if its dishes repeat less often, and further apart.
import ./caps { Cap, caps_of }
import ./checker { is_solution }
import ./matrix { Bundle, bundles_by_slot }
import ./problem { Choices, Days, Problem, solves }

// The day of each slot, in a cycle of this length.
pub data Cycle { days: List<Int>, length: Days }

type Draft {
  menu: List<Int>,
  room: List<Int>,                // For each cap, how far the menu is under it.
  slots_of: Map<Int, List<Int>>,  // Where each dish is served.
}

// Replaces one dish at a time, for as long as that makes a better menu that's still valid.
pub fn vary(problem: Problem, cycle: Cycle, menu: [Int], should_stop: fn() -> Bool) -> List<Int> {
  proved require solves(problem, menu)
  claim solves(problem, result)

  if should_stop() { return copy menu }
  caps = problem.rules.flat_map(rule => caps_of(rule, should_stop)) catch _ { return copy menu }
  bundles = bundles_by_slot(problem.choices, caps, should_stop) catch _ { return copy menu }
  varied = vary_among((slot, _) => problem.choices[slot], caps, bundles, cycle, menu, should_stop)
  if not is_solution(problem, varied) { panic("each replacement stays under every cap") }
  varied
}

// The same, for a caller that already has the caps. `offer` gives the dishes that may replace a
// slot's dish.
pub fn vary_among(
  offer: fn(Int, Int) -> Choices,
  caps: [Cap],
  bundles: [List<Bundle>],
  cycle: Cycle,
  menu: [Int],
  should_stop: fn() -> Bool,
) -> List<Int> {
  var draft = Draft(menu, caps), has_improved = true
  while has_improved {
    has_improved = false
    for slot in 0..menu.size {
      if should_stop() { break }
      dishes = offer(slot, draft.menu[slot])
      if draft.improve(slot, dishes.value, bundles[slot], cycle) { has_improved = true }
    }
  }

  draft.menu
}

fn Draft.new(menu: [Int], caps: [Cap]) -> Draft {
  var slots_of = Map<Int, List<Int>>()
  for slot, dish in menu { slots_of.get_or_insert(dish, []).push(slot) }
  room = caps.map(cap => cap.most - cap.slots.sum(slot => cap.amounts.value[menu[slot]]))
  Draft { menu, room, slots_of }
}

fn Draft.improve(edit self, slot: Int, dishes: [Int], bundles: [Bundle], cycle: Cycle) -> Bool {
  current = @menu[slot]
  var best = current, least = @crowding(slot, current, cycle)
  for dish in dishes {
    crowding = @crowding(slot, dish, cycle)
    if crowding < least and @has_room(current, dish, bundles) { (best, least) = (dish, crowding) }
  }

  if best == current { return false }
  for bundle in bundles {
    for cap in bundle.caps { @room[cap] -= increase(bundle, current, best) }
  }

  @slots_of.get_or_insert(current, []).retain(other => other != slot)
  @slots_of.get_or_insert(best, []).push(slot)
  @menu[slot] = best
  true
}

fn Draft.has_room(self, from: Int, to: Int, bundles: [Bundle]) -> Bool {
  bundles.all(bundle => {
    needed = increase(bundle, from, to)
    needed <= 0 or bundle.caps.all(cap => needed <= @room[cap])
  })
}

fn increase(bundle: Bundle, from: Int, to: Int) -> Int {
  bundle.amounts.value[to] - bundle.amounts.value[from]
}

// How repetitive the dish would be in this slot. Each other serving counts, and a near one counts
// more. It's a whole number, so every replacement lowers the menu's total and the passes end.
fn Draft.crowding(self, slot: Int, dish: Int, cycle: Cycle) -> Int {
  others = @slots_of.get(dish) else return 0
  others.sum(other => {
    gap = (cycle.days[other] - cycle.days[slot]).abs()
    if other == slot { 0 } else { 1_000_000 / (1 + min(gap, cycle.length - gap)) }
  })
}
