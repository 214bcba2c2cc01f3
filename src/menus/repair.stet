// Finds a menu by starting with any, and replacing dishes where a cap is passed. A cap that stays
// passed gains weight, until it's worth breaking others to mend it. This finds most menus far
// sooner than the exhaustive search does, but it can never show that there's none.
import ./caps { Cap }
import ./draft { Draft }
import ./matrix { Matrix }
import ./stopping { stop_if }

// How many of a cap's slots one step considers.
const slots_per_step = 3

pub type Repair { draft: Draft }

pub fn Repair.new(matrix: Matrix, caps: [Cap], seed: u64, should_stop: fn() -> Bool) -> Repair {
  var draft = Draft(matrix, caps, seed)
  for cells in matrix.cells {
    stop_if(should_stop)
    pick = draft.rng.below(cells.size)
    draft.fill_next_slot(cells, pick)
  }

  Repair { draft }
}

// Carries on for about this much work, and returns a menu once it's under every cap.
pub fn Repair.run(
  edit self,
  matrix: Matrix,
  caps: [Cap],
  work: Int,
  should_stop: fn() -> Bool,
) -> List<Int>? {
  @draft.work_left = work
  while not @draft.ledger.is_clear() {
    if @draft.work_left <= 0 or should_stop() { return none }
    @draft.work_left -= 50
    index = @draft.any_passed_cap()
    @mend(matrix, caps[index], index)
  }

  @draft.menu(matrix)
}

// Any lighter dish may come, at no charge, but a move that makes things worse is never made.
fn Repair.mend(edit self, matrix: Matrix, cap: Cap, index: Int) {
  amounts = cap.amounts.value
  move = @draft.cheapest_move(
    matrix,
    cap.slots,
    slots_per_step,
    (going, coming) => amounts[coming.dish] < amounts[going.dish],
    _ => 0.0,
  ) else return
  if move.cost >= 0.0 { @draft.ledger.add_weight(index) }
  if move.cost <= 0.0 { @draft.make(move, matrix) }
}
