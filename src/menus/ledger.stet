// Keeps track of the caps that a menu passes as its dishes are replaced, and of what that costs.
import random { Rng }
import ./caps { Cap }
import ./matrix { Cell, Matrix }

type Tally {
  excess: Int,  // The cap is passed if this is above 0.
  unit: F64,    // Turns an excess into a number of the cap's heaviest dishes.
  weight: F64 = 1.0,
}

pub type Ledger { tallies: List<Tally>, passed: Set<Int> }

// It starts with no dishes.
pub fn Ledger.new(matrix: Matrix, caps: [Cap]) -> Ledger {
  tallies = List.filled_by(caps.size, cap => Tally {
    excess: -caps[cap].most,
    unit: 1.0 / F64(matrix.scales[cap]),
  })

  var passed = Set<Int>()
  for cap, tally in tallies {
    if tally.excess > 0 { passed.add(cap) }
  }

  Ledger { tallies, passed }
}

pub fn Ledger.is_clear(self) -> Bool { @passed.is_empty() }

pub fn Ledger.any_passed(self, edit rng: Rng) -> Int { @passed.key_at(rng.below(@passed.size)) }

pub fn Ledger.add_weight(edit self, cap: Int) { @tallies[cap].weight += 1.0 }

pub fn Ledger.add(edit self, cell: Cell, times: Int) {
  for load in cell.loads {
    edit tally = @tallies[load.cap]
    was_passed = tally.excess > 0
    tally.excess += times * load.amount
    if tally.excess > 0 and not was_passed { @passed.add(load.cap) }
    if tally.excess <= 0 and was_passed { _ = @passed.swap_remove(load.cap) }
  }
}

// Takes a cell out just to cost others in its place. It has to be put back before anything else.
pub fn Ledger.lift(edit self, cell: Cell) {
  for load in cell.loads { @tallies[load.cap].excess -= load.amount }
}

pub fn Ledger.put_back(edit self, cell: Cell) {
  for load in cell.loads { @tallies[load.cap].excess += load.amount }
}

pub fn Ledger.cost_of_adding(self, cell: Cell) -> F64 {
  var cost = 0.0
  for load in cell.loads {
    tally = @tallies[load.cap]
    cost += tally.penalty(tally.excess + load.amount) - tally.penalty(tally.excess)
  }

  cost
}

// Even a slight excess costs something, or it would never be worth mending.
fn Tally.penalty(self, excess: Int) -> F64 {
  if excess > 0 { @weight * (0.25 + F64(excess) * @unit) } else { 0.0 }
}
