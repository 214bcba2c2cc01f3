// An exhaustive search of the menus that have at most `budget` new servings. It's proved to
// skip none of them.
import ./caps { Cap, is_candidate }
import ./guide { Guide }
import ./novelty { Floor, Former, is_new, new_in, spare_new }
import ./problem { Choices, fills }
import ./scout { Scout, best_step }
import ./search { Finding, propagate }
import ./stopping { stop_if }

// Searches until the guide's work runs out. As in `explore`, the dishes that it rules out are taken
// from `choices`, which are then good for this budget alone.
pub fn explore_within(
  former: Former,
  budget: Int,
  edit choices: List<Choices>,
  caps: [Cap],
  edit guide: Guide,
  edit scout: Scout,
  should_stop: fn() -> Bool,
) -> Finding {
  claim every menu: [Int] {
    if is_candidate(old choices, caps, menu) and new_in(former, menu) <= budget {
      fills(choices, menu) and if succeeds { result is not :no_menu }
    }
  }

  loop {
    invariant every menu: [Int] {
      if is_candidate(old choices, caps, menu) and new_in(former, menu) <= budget {
        fills(choices, menu)
      }
    }

    if propagate(edit choices, caps, edit guide, should_stop) is some(finding) { return finding }
    floor = floor_under(former, choices, caps, edit guide, edit scout, should_stop)
    if floor.least > budget { return :no_menu }
    if floor.least == budget and hold_spare(former, floor, edit choices, edit guide) { continue }

    (slot, first) =
      scout.pick(choices, caps, edit guide, should_stop) else return :menu(scout.menu())
    if guide.work_left <= 0 or should_stop() { return :undecided }

    var trial = copy choices
    trial[slot] = Frozen.of(copy first)
    guide.note_narrowed(slot, first)

    finding = explore_within(former, budget, edit trial, caps, edit guide, edit scout, should_stop)
    if finding is not :no_menu { return finding }

    choices[slot] = Frozen.of(choices[slot].value.filter(dish => not first.has(dish)))
    guide.note_narrowed(slot, choices[slot].value)
  }
}

pub fn floor_under(
  former: Former,
  choices: [Choices],
  caps: [Cap],
  edit guide: Guide,
  edit scout: Scout,
  should_stop: fn() -> Bool,
) -> Floor {
  claim every menu: [Int] {
    if succeeds and is_candidate(choices, caps, menu) { result.holds(former, menu) }
  }

  scout.look(former, choices, edit guide, should_stop)
  var floor = Floor(former, choices)
  for index in scout.passed_caps() {
    stop_if(should_stop)
    step = best_step(former, choices, caps[index], floor) else continue
    floor.raise(former, choices, caps[index], step)
  }

  floor
}

// Once the floor takes up the whole budget, the spare slots have to stay as they were. Returns true
// if that narrowed any.
fn hold_spare(
  former: Former,
  floor: Floor,
  edit choices: List<Choices>,
  edit guide: Guide,
) -> Bool {
  claim every menu: [Int] {
    if fills(old choices, menu) and spare_new(floor.is_spare, former, menu) == 0 {
      fills(choices, menu)
    }
  }

  var has_narrowed = false
  for slot, dishes in former {
    invariant every menu: [Int] {
      if fills(old choices, menu) and spare_new(floor.is_spare, former, menu) == 0 {
        fills(choices, menu)
      }
    }

    if not floor.is_spare[slot] or choices[slot].value.all(dish => dishes.has(dish)) { continue }
    choices[slot] = Frozen.of(choices[slot].value.filter(dish => dishes.has(dish)))
    guide.note_narrowed(slot, choices[slot].value)
    has_narrowed = true
  }

  has_narrowed
}
