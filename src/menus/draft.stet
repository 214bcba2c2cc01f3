// A menu that may pass some caps, and is changed a dish at a time. Repair and trimming each work on
// one. They differ in the moves that they allow, what they charge for a dish, and when they move.
import random { Rng }
import ./caps { Cap }
import ./ledger { Ledger }
import ./matrix { Cell, Matrix }

// A dish in a slot. `cell` is its position in that slot's cells.
pub data Pick { slot: Int, cell: Int, dish: Int }

pub data Move { slot: Int, cell: Int, cost: F64 }

pub type Draft {
  pub readonly picks: List<Int> = [],  // For each slot, a position in its cells.
  pub ledger: Ledger,
  pub rng: Rng,
  pub work_left: Int = 0,
}

// It starts with no slot filled.
pub fn Draft.new(matrix: Matrix, caps: [Cap], seed: u64) -> Draft {
  Draft { ledger: Ledger(matrix, caps), rng: random.new(seed) }
}

pub fn Draft.fill_next_slot(edit self, cells: [Cell], pick: Int) {
  @picks.push(pick)
  @ledger.add(cells[pick], 1)
}

pub fn Draft.menu(self, matrix: Matrix) -> List<Int> {
  List.filled_by(@picks.size, slot => matrix.cells[slot][@picks[slot]].dish)
}

pub fn Draft.any_passed_cap(edit self) -> Int { @ledger.any_passed(edit @rng) }

// The cheapest move that's allowed, in the first few of these slots that have one. `is_allowed` is
// given what would go and what would come. A dish costs what it adds to the caps, and its `charge`.
pub fn Draft.cheapest_move(
  edit self,
  matrix: Matrix,
  slots: [Int],
  most_tried: Int,
  is_allowed: fn(Pick, Pick) -> Bool,
  charge: fn(Pick) -> F64,
) -> Move? {
  var best: Move? = none, tried = 0
  start = @rng.below(max(slots.size, 1))
  for offset in 0..slots.size {
    slot = slots[(start + offset) % slots.size]
    move = @cheapest_move_in(slot, matrix.cells[slot], is_allowed, charge) else continue
    if move.cost < (best?.cost else F64.infinity()) { best = move }
    tried += 1
    if tried == most_tried { break }
  }

  best
}

fn Draft.cheapest_move_in(
  edit self,
  slot: Int,
  cells: [Cell],
  is_allowed: fn(Pick, Pick) -> Bool,
  charge: fn(Pick) -> F64,
) -> Move? {
  current = cells[@picks[slot]]
  going = Pick { slot, cell: @picks[slot], dish: current.dish }
  @ledger.lift(current)
  saving = @ledger.cost_of_adding(current) + charge(going)

  var best: Move? = none
  start = @rng.below(cells.size)
  for offset in 0..cells.size {
    cell = if start + offset < cells.size { start + offset } else { start + offset - cells.size }
    coming = Pick { slot, cell, dish: cells[cell].dish }
    if not is_allowed(going, coming) { continue }
    cost = @ledger.cost_of_adding(cells[cell]) + charge(coming) - saving
    if cost < (best?.cost else F64.infinity()) { best = Move { slot, cell, cost } }
    @work_left -= cells[cell].loads.size
  }

  @ledger.put_back(current)
  @work_left -= cells.size + 3 * current.loads.size
  best
}

pub fn Draft.make(edit self, move: Move, matrix: Matrix) {
  @ledger.add(matrix.cells[move.slot][@picks[move.slot]], -1)
  @ledger.add(matrix.cells[move.slot][move.cell], 1)
  @picks[move.slot] = move.cell
}
