// Finds menus with fewer and fewer new servings. It mends passed caps as repair does, but puts a
// former dish back whenever it's over its budget, and each menu that it finds lowers the budget.
// It can never show that a menu has the fewest.
import random { Rng }
import ./caps { Cap }
import ./ledger { Ledger }
import ./matrix { Cell, Matrix }
import ./novelty { Former }
import ./stopping { stop_if }

// How many slots one step considers, to mend a cap or to put a former dish back.
const slots_per_mend = 4
const slots_per_restore = 16

// A dish that has just left a slot is barred from it for a few steps, or the next would undo this.
type Standing { is_new: Bool, barred_until: Int = 0 }

type Move { slot: Int, cell: Int, cost: F64 }

pub type Trimming {
  picks: List<Int> = [],                 // For each slot, a position in its cells.
  standings: List<List<Standing>> = [],  // by slot and cell
  ledger: Ledger,
  gaps: Int = 0,              // How many slots have no former dish to go back to.
  changed: Set<Int> = Set(),  // The other slots that have a new serving.
  budget: Int,
  price: F64 = 0.1,  // What a new serving costs. It follows the cost of putting former dishes back.
  steps: Int = 0,
  rng: Rng,
  work_left: Int = 0,
}

// It starts from a menu to improve on, or with none, from the former dishes.
pub fn Trimming.new(
  matrix: Matrix,
  caps: [Cap],
  former: Former,
  start: List<Int>?,
  seed: u64,
  should_stop: fn() -> Bool,
) -> Trimming {
  var trimming = Trimming {
    ledger: Ledger(matrix, caps),
    budget: former.size,
    rng: random.new(seed),
  }

  for slot, cells in matrix.cells {
    stop_if(should_stop)
    standings = cells.map(cell => Standing { is_new: not former[slot].has(cell.dish) })
    staying = standings.find_where(standing => not standing.is_new)
    wanted = if start is some(menu) {
      cells.find_where(cell => cell.dish == menu[slot])
    } else {
      staying
    }

    pick = wanted else trimming.rng.below(cells.size)
    if staying is none {
      trimming.gaps += 1
    } else if standings[pick].is_new {
      trimming.changed.add(slot)
    }

    trimming.picks.push(pick)
    trimming.standings.push(standings)
    trimming.ledger.add(cells[pick], 1)
  }

  if start is not none { trimming.budget = trimming.new_servings() - 1 }
  trimming
}

// Carries on for about this much work, or until it gets down to `least` new servings. Returns the
// last menu that it found, which has fewer than any before it.
pub fn Trimming.run(
  edit self,
  matrix: Matrix,
  caps: [Cap],
  least: Int,
  work: Int,
  should_stop: fn() -> Bool,
) -> List<Int>? {
  @work_left = work
  var best: List<Int>? = none
  while @budget >= least and @work_left > 0 and not should_stop() {
    @steps += 1
    @work_left -= 50
    if @new_servings() > @budget {
      @restore(matrix)
    } else if not @ledger.is_clear() {
      index = @ledger.any_passed(edit @rng)
      @mend(matrix, caps[index], index)
    } else {
      best = List.filled_by(@picks.size, slot => matrix.cells[slot][@picks[slot]].dish)
      @work_left -= @picks.size
      @budget = @new_servings() - 1
    }
  }

  best
}

fn Trimming.new_servings(self) -> Int { @gaps + @changed.size }

fn Trimming.mend(edit self, matrix: Matrix, cap: Cap, index: Int) {
  amounts = cap.amounts.value
  move = @cheapest(matrix, cap.slots, slots_per_mend, (from, to, _) => amounts[to] < amounts[from])
    else return
  if move.cost >= 0.0 { @ledger.add_weight(index) }
  @make(move, matrix)
}

fn Trimming.restore(edit self, matrix: Matrix) {
  @work_left -= @changed.size
  move =
    @cheapest(matrix, @changed.keys(), slots_per_restore, (_, _, is_new) => not is_new) else return
  @price = max(@price + 0.1 * move.cost, 0.1)
  @make(move, matrix)
}

// The cheapest move that helps, in the first few of these slots that have one. `helps` is given the
// dish that would go, the one that would come, and whether that's new.
fn Trimming.cheapest(
  edit self,
  matrix: Matrix,
  slots: [Int],
  most_tried: Int,
  helps: fn(Int, Int, Bool) -> Bool,
) -> Move? {
  var best: Move? = none, tried = 0
  start = @rng.below(max(slots.size, 1))
  for offset in 0..slots.size {
    slot = slots[(start + offset) % slots.size]
    move = @cheapest_in(slot, matrix.cells[slot], helps) else continue
    if move.cost < (best?.cost else F64.infinity()) { best = move }
    tried += 1
    if tried == most_tried { break }
  }

  best
}

fn Trimming.cheapest_in(
  edit self,
  slot: Int,
  cells: [Cell],
  helps: fn(Int, Int, Bool) -> Bool,
) -> Move? {
  current = cells[@picks[slot]]
  @ledger.lift(current)
  saving = @cost_of_adding(current, @standings[slot][@picks[slot]])

  var best: Move? = none
  start = @rng.below(cells.size)
  for offset in 0..cells.size {
    cell = (start + offset) % cells.size
    standing = @standings[slot][cell]
    if standing.barred_until > @steps
        or not helps(current.dish, cells[cell].dish, standing.is_new) {
      continue
    }

    cost = @cost_of_adding(cells[cell], standing) - saving
    if cost < (best?.cost else F64.infinity()) { best = Move { slot, cell, cost } }
    @work_left -= cells[cell].loads.size
  }

  @ledger.put_back(current)
  @work_left -= cells.size + 3 * current.loads.size
  best
}

fn Trimming.cost_of_adding(self, cell: Cell, standing: Standing) -> F64 {
  @ledger.cost_of_adding(cell) + if standing.is_new { @price } else { 0.0 }
}

fn Trimming.make(edit self, move: Move, matrix: Matrix) {
  (slot, leaving) = (move.slot, @picks[move.slot])
  @ledger.add(matrix.cells[slot][leaving], -1)
  @ledger.add(matrix.cells[slot][move.cell], 1)
  @picks[slot] = move.cell
  @standings[slot][leaving].barred_until = @steps + @rng.between(2, 6)
  if not @standings[slot][leaving].is_new { @changed.add(slot) }
  if not @standings[slot][move.cell].is_new { _ = @changed.swap_remove(slot) }
}
