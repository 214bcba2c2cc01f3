// Finds menus with fewer and fewer new servings. It mends passed caps as repair does, but puts a
// former dish back whenever it's over its budget, and each menu that it finds lowers the budget.
// It can never show that a menu has the fewest.
import ./caps { Cap }
import ./draft { Draft, Move, Pick }
import ./matrix { Matrix }
import ./novelty { Former }
import ./stopping { stop_if }

// How many slots one step considers, to mend a cap or to put a former dish back.
const slots_per_mend = 4
const slots_per_restore = 16

// A dish that has just left a slot is barred from it for a few steps, or the next would undo this.
type Standing { is_new: Bool, barred_until: Int = 0 }

pub type Trimming {
  draft: Draft,
  standings: List<List<Standing>> = [],  // by slot and cell
  gaps: Int = 0,                         // How many slots have no former dish to go back to.
  changed: Set<Int> = Set(),             // The other slots that have a new serving.
  budget: Int,
  price: F64 = 0.1,  // What a new serving costs. It follows the cost of putting former dishes back.
  steps: Int = 0,
}

// It starts from a menu to improve on, or with none, from the former dishes.
pub fn Trimming.new(
  matrix: Matrix,
  caps: [Cap],
  former: Former,
  start: List<Int>?,
  seed: u64,
  should_stop: fn() -> Bool,
) -> Trimming {
  var trimming = Trimming { draft: Draft(matrix, caps, seed), budget: former.size }
  for slot, cells in matrix.cells {
    stop_if(should_stop)
    standings = cells.map(cell => Standing { is_new: not former[slot].has(cell.dish) })
    staying = standings.find_where(standing => not standing.is_new)
    wanted = if start is some(menu) {
      cells.find_where(cell => cell.dish == menu[slot])
    } else {
      staying
    }

    pick = wanted else trimming.draft.rng.below(cells.size)
    if staying is none {
      trimming.gaps += 1
    } else if standings[pick].is_new {
      trimming.changed.add(slot)
    }

    trimming.standings.push(standings)
    trimming.draft.fill_next_slot(cells, pick)
  }

  if start is not none { trimming.budget = trimming.new_servings() - 1 }
  trimming
}

// Carries on for about this much work, or until it gets down to `least` new servings. Returns the
// last menu that it found, which has fewer than any before it.
pub fn Trimming.run(
  edit self,
  matrix: Matrix,
  caps: [Cap],
  least: Int,
  work: Int,
  should_stop: fn() -> Bool,
) -> List<Int>? {
  @draft.work_left = work
  var best: List<Int>? = none
  while @budget >= least and @draft.work_left > 0 and not should_stop() {
    @steps += 1
    @draft.work_left -= 50
    if @new_servings() > @budget {
      @restore(matrix)
    } else if not @draft.ledger.is_clear() {
      index = @draft.any_passed_cap()
      @mend(matrix, caps[index], index)
    } else {
      best = @draft.menu(matrix)
      @draft.work_left -= @draft.picks.size
      @budget = @new_servings() - 1
    }
  }

  best
}

fn Trimming.new_servings(self) -> Int { @gaps + @changed.size }

// Unlike repair, it makes the move even if that makes things worse.
fn Trimming.mend(edit self, matrix: Matrix, cap: Cap, index: Int) {
  amounts = cap.amounts.value
  move = @cheapest_move(matrix, cap.slots, slots_per_mend, (going, coming, _) => {
    amounts[coming.dish] < amounts[going.dish]
  }) else return

  if move.cost >= 0.0 { @draft.ledger.add_weight(index) }
  @make(move, matrix)
}

fn Trimming.restore(edit self, matrix: Matrix) {
  @draft.work_left -= @changed.size
  move = @cheapest_move(matrix, @changed.keys(), slots_per_restore, (_, _, is_new) => not is_new)
    else return
  @price = max(@price + 0.1 * move.cost, 0.1)
  @make(move, matrix)
}

// Unlike repair, it charges for a new serving, and passes over the dishes that are barred. `helps`
// is given what would go, what would come, and whether that's new.
fn Trimming.cheapest_move(
  edit self,
  matrix: Matrix,
  slots: [Int],
  most_tried: Int,
  helps: fn(Pick, Pick, Bool) -> Bool,
) -> Move? {
  @draft.cheapest_move(
    matrix,
    slots,
    most_tried,
    (going, coming) => {
      standing = @standings[coming.slot][coming.cell]
      standing.barred_until <= @steps and helps(going, coming, standing.is_new)
    },
    pick => if @standings[pick.slot][pick.cell].is_new { @price } else { 0.0 },
  )
}

fn Trimming.make(edit self, move: Move, matrix: Matrix) {
  (slot, leaving) = (move.slot, @draft.picks[move.slot])
  @draft.make(move, matrix)
  @standings[slot][leaving].barred_until = @steps + @draft.rng.between(2, 6)
  if not @standings[slot][leaving].is_new { @changed.add(slot) }
  if not @standings[slot][move.cell].is_new { _ = @changed.swap_remove(slot) }
}
