// Finds a menu by starting with any, and replacing dishes where a cap is passed. A cap that stays
// passed gains weight, until it's worth breaking others to mend it. This finds most menus far
// sooner than the exhaustive search does, but it can never show that there's none.
import random { Rng }
import ./caps { Cap }
import ./matrix { Cell, Matrix }
import ./stopping { stop_if }

// How many of a cap's slots one step considers.
const slots_per_step = 3

type Tally {
  excess: Int,  // The cap is passed if this is above 0.
  unit: F64,    // Turns an excess into a number of the cap's heaviest dishes.
  weight: F64 = 1.0,
}

type Move { slot: Int, cell: Int, cost: F64 }

pub type Repair {
  picks: List<Int>,      // For each slot, a position in its cells.
  tallies: List<Tally>,  // by cap
  passed: Set<Int>,
  rng: Rng,
  work_left: Int = 0,
}

pub fn Repair.new(matrix: Matrix, caps: [Cap], seed: u64, should_stop: fn() -> Bool) -> Repair {
  tallies = List.filled_by(caps.size, cap => Tally {
    excess: -caps[cap].most,
    unit: 1.0 / F64(matrix.scales[cap]),
  })

  var repair = Repair { picks: [], tallies, passed: Set(), rng: random.new(seed) }
  for cap, tally in repair.tallies {
    if tally.excess > 0 { repair.passed.add(cap) }
  }

  for cells in matrix.cells {
    stop_if(should_stop)
    pick = repair.rng.below(cells.size)
    repair.picks.push(pick)
    repair.add(cells[pick], 1)
  }

  repair
}

// Carries on for about this much work, and returns a menu once it's under every cap.
pub fn Repair.run(
  edit self,
  matrix: Matrix,
  caps: [Cap],
  work: Int,
  should_stop: fn() -> Bool,
) -> List<Int>? {
  @work_left = work
  while not @passed.is_empty() {
    if @work_left <= 0 or should_stop() { return none }
    index = @passed.key_at(@rng.below(@passed.size))
    @step(matrix, caps[index], index)
  }

  List.filled_by(@picks.size, slot => matrix.cells[slot][@picks[slot]].dish)
}

fn Repair.step(edit self, matrix: Matrix, cap: Cap, index: Int) {
  @work_left -= 50
  var best: Move? = none, tried = 0
  start = @rng.below(max(cap.slots.size, 1))
  for offset in 0..cap.slots.size {
    slot = cap.slots[(start + offset) % cap.slots.size]
    move = @best_move(slot, matrix.cells[slot], cap.amounts.value) else continue
    if move.cost < (best?.cost else F64.infinity()) { best = move }
    tried += 1
    if tried == slots_per_step { break }
  }

  move = best else return
  if move.cost >= 0.0 { @tallies[index].weight += 1.0 }
  if move.cost <= 0.0 {
    @add(matrix.cells[move.slot][@picks[move.slot]], -1)
    @add(matrix.cells[move.slot][move.cell], 1)
    @picks[move.slot] = move.cell
  }
}

// The cheapest change of this slot to a dish with a smaller amount, if it has one.
fn Repair.best_move(edit self, slot: Int, cells: [Cell], amounts: [Int]) -> Move? {
  current = cells[@picks[slot]]
  for load in current.loads { @tallies[load.cap].excess -= load.amount }
  saving = @cost_of_adding(current)

  var best: Move? = none
  start = @rng.below(cells.size)
  for offset in 0..cells.size {
    cell = if start + offset < cells.size { start + offset } else { start + offset - cells.size }
    if amounts[cells[cell].dish] >= amounts[current.dish] { continue }
    cost = @cost_of_adding(cells[cell]) - saving
    if cost < (best?.cost else F64.infinity()) { best = Move { slot, cell, cost } }
    @work_left -= cells[cell].loads.size
  }

  for load in current.loads { @tallies[load.cap].excess += load.amount }
  @work_left -= cells.size + 3 * current.loads.size
  best
}

fn Repair.cost_of_adding(self, cell: Cell) -> F64 {
  var cost = 0.0
  for load in cell.loads {
    tally = @tallies[load.cap]
    cost += tally.penalty(tally.excess + load.amount) - tally.penalty(tally.excess)
  }

  cost
}

// Even a slight excess costs something, or it would never be worth mending.
fn Tally.penalty(self, excess: Int) -> F64 {
  if excess > 0 { @weight * (0.25 + F64(excess) * @unit) } else { 0.0 }
}

fn Repair.add(edit self, cell: Cell, times: Int) {
  for load in cell.loads {
    edit tally = @tallies[load.cap]
    was_passed = tally.excess > 0
    tally.excess += times * load.amount
    if tally.excess > 0 and not was_passed { @passed.add(load.cap) }
    if tally.excess <= 0 and was_passed { _ = @passed.swap_remove(load.cap) }
  }
}
