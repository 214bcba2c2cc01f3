// The caps turned around, so that the caps on a slot or on a dish in it are quick to find.
import ./caps { Cap, least_amount }
import ./problem { Amounts, Choices }
import ./stopping { stop_if }

// Caps on one slot that share their amounts, as the overlapping runs of a spacing do.
pub data Bundle { amounts: Amounts, lightest: Int, caps: List<Int> }

pub fn bundles_by_slot(
  choices: [Choices],
  caps: [Cap],
  should_stop: fn() -> Bool,
) -> List<List<Bundle>> {
  var bundles = List.filled(choices.size, List<Bundle>())
  var first_alike = 0  // The caps from this one on have the same amounts.
  for index, cap in caps {
    stop_if(should_stop)
    if cap.amounts != caps[first_alike].amounts { first_alike = index }
    for slot in cap.slots {
      if edit bundles[slot].last() is some(bundle) and bundle.caps[0] >= first_alike {
        bundle.caps.push(index)
      } else {
        lightest = least_amount(choices[slot], cap.amounts.value)
        bundles[slot].push(Bundle { amounts: cap.amounts, lightest, caps: [index] })
      }
    }
  }

  bundles
}

// What a dish in a slot adds to one cap.
pub data Load { cap: Int, amount: Int }

// One dish in one slot, with all of its loads that aren't 0.
pub data Cell { dish: Int, loads: List<Load> }

pub data Matrix {
  cells: List<List<Cell>>,  // by slot
  scales: List<Int>,        // For each cap, the size of its largest load, and at least 1.
}

pub fn Matrix.new(choices: [Choices], caps: [Cap], should_stop: fn() -> Bool) -> Matrix {
  var matrix = Matrix { cells: [], scales: List.filled(caps.size, 1) }
  for slot, bundles in bundles_by_slot(choices, caps, should_stop) {
    stop_if(should_stop)
    var cells = List<Cell>()
    for dish in choices[slot].value {
      var loads = List<Load>()
      for bundle in bundles {
        amount = bundle.amounts.value[dish]
        if amount == 0 { continue }
        for cap in bundle.caps {
          loads.push(Load { cap, amount })
          matrix.scales[cap] = max(matrix.scales[cap], amount.abs())
        }
      }

      cells.push(Cell { dish, loads })
    }

    matrix.cells.push(cells)
  }

  matrix
}
