// Finds a menu by starting with any, and replacing dishes where a cap is passed. A cap that stays
// passed gains weight, until it's worth breaking others to mend it. This finds most menus far
// sooner than the exhaustive search does, but it can never show that there's none.
import random { Rng }
import ./caps { Cap }
import ./ledger { Ledger }
import ./matrix { Cell, Matrix }
import ./stopping { stop_if }

// How many of a cap's slots one step considers.
const slots_per_step = 3

type Move { slot: Int, cell: Int, cost: F64 }

pub type Repair {
  picks: List<Int>,  // For each slot, a position in its cells.
  ledger: Ledger,
  rng: Rng,
  work_left: Int = 0,
}

pub fn Repair.new(matrix: Matrix, caps: [Cap], seed: u64, should_stop: fn() -> Bool) -> Repair {
  var repair = Repair { picks: [], ledger: Ledger(matrix, caps), rng: random.new(seed) }
  for cells in matrix.cells {
    stop_if(should_stop)
    pick = repair.rng.below(cells.size)
    repair.picks.push(pick)
    repair.ledger.add(cells[pick], 1)
  }

  repair
}

// Carries on for about this much work, and returns a menu once it's under every cap.
pub fn Repair.run(
  edit self,
  matrix: Matrix,
  caps: [Cap],
  work: Int,
  should_stop: fn() -> Bool,
) -> List<Int>? {
  @work_left = work
  while not @ledger.is_clear() {
    if @work_left <= 0 or should_stop() { return none }
    index = @ledger.any_passed(edit @rng)
    @step(matrix, caps[index], index)
  }

  List.filled_by(@picks.size, slot => matrix.cells[slot][@picks[slot]].dish)
}

fn Repair.step(edit self, matrix: Matrix, cap: Cap, index: Int) {
  @work_left -= 50
  var best: Move? = none, tried = 0
  start = @rng.below(max(cap.slots.size, 1))
  for offset in 0..cap.slots.size {
    slot = cap.slots[(start + offset) % cap.slots.size]
    move = @best_move(slot, matrix.cells[slot], cap.amounts.value) else continue
    if move.cost < (best?.cost else F64.infinity()) { best = move }
    tried += 1
    if tried == slots_per_step { break }
  }

  move = best else return
  if move.cost >= 0.0 { @ledger.add_weight(index) }
  if move.cost <= 0.0 {
    @ledger.add(matrix.cells[move.slot][@picks[move.slot]], -1)
    @ledger.add(matrix.cells[move.slot][move.cell], 1)
    @picks[move.slot] = move.cell
  }
}

// The cheapest change of this slot to a dish with a smaller amount, if it has one.
fn Repair.best_move(edit self, slot: Int, cells: [Cell], amounts: [Int]) -> Move? {
  current = cells[@picks[slot]]
  @ledger.lift(current)
  saving = @ledger.cost_of_adding(current)

  var best: Move? = none
  start = @rng.below(cells.size)
  for offset in 0..cells.size {
    cell = if start + offset < cells.size { start + offset } else { start + offset - cells.size }
    if amounts[cells[cell].dish] >= amounts[current.dish] { continue }
    cost = @ledger.cost_of_adding(cells[cell]) - saving
    if cost < (best?.cost else F64.infinity()) { best = Move { slot, cell, cost } }
    @work_left -= cells[cell].loads.size
  }

  @ledger.put_back(current)
  @work_left -= cells.size + 3 * current.loads.size
  best
}
