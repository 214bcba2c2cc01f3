// Guesses the weights for a proof by counting.
//
// It lets a slot hold a blend of dishes, and looks for the blends that pass the caps by the least
// (by accelerated projected gradient descent on the squared excesses). If even those pass some
// caps, their excesses are the weights that the proof needs. Nothing here is trusted, so floats
// will do.
import ./caps { Cap, is_candidate }
import ./matrix { Matrix }
import ./problem { Choices }
import ./stopping { stop_if }
import ./weighing { Weight, WeightedCap, is_under_weighted, rules_out_every_menu }

// Below this error, the blends are taken to fit, and so counting can prove nothing.
const negligible_error = 1e-9

// A blend for each slot, and the excess of each cap under those blends.
type Point { shares: List<List<F64>>, excesses: List<F64> }

pub type Relaxation {
  stiffness: List<F64>,  // For each cap, what its squared excess is multiplied by.
  current: Point,
  previous: Point,
  streak: Int = 0,  // The steps since the error last rose, which set the momentum.
  step_size: F64 = 1.0,
  load_count: Int,
}

pub fn Relaxation.new(matrix: Matrix, caps: [Cap], should_stop: fn() -> Bool) -> Relaxation {
  // Each cap is scaled by its length, so that units and the number of slots don't matter.
  var squares = List.filled(caps.size, 0.0), load_count = 0
  for cells in matrix.cells {
    stop_if(should_stop)
    for cell in cells {
      load_count += cell.loads.size + 10
      for load in cell.loads { squares[load.cap] += F64(load.amount) * F64(load.amount) }
    }
  }

  even = point_at(
    matrix.cells.map(cells => List.filled(cells.size, 1.0 / F64(cells.size))),
    matrix,
    caps,
    should_stop,
  )
  Relaxation {
    stiffness: squares.map(sum => 1.0 / max(sum, 1.0)),
    current: even,
    previous: even,
    load_count,
  }
}

// Carries on for about this much work, and returns true once it has proved that there's no menu.
pub fn Relaxation.run(
  edit self,
  matrix: Matrix,
  choices: [Choices],
  caps: [Cap],
  work: Int,
  should_stop: fn() -> Bool,
) -> Bool {
  claim if succeeds and result {
    every menu: [Int] { not is_candidate(choices, caps, menu) }
  }

  for _ in 0..work / max(@load_count, 1) {
    if @error(@current) < negligible_error { break }
    ahead = @current.extended(@previous, F64(@streak) / F64(@streak + 3))
    forces = List.filled_by(caps.size, cap => @stiffness[cap] * max(ahead.excesses[cap], 0.0))
    slopes = matrix.cells.map(cells => {
      stop_if(should_stop)
      cells.map(cell => {
        var slope = 0.0
        for load in cell.loads { slope += forces[load.cap] * F64(load.amount) }
        slope
      })
    })

    if seems_conclusive(forces, slopes, caps)
        and is_conclusive(whole_weights(forces, matrix.scales), choices, caps, should_stop) {
      return true
    }

    @step(ahead, slopes, matrix, caps, should_stop)
  }

  false
}

// Steps downhill from `start`, or else halves the step size if that overshoots.
fn Relaxation.step(
  edit self,
  start: Point,
  slopes: [List<F64>],
  matrix: Matrix,
  caps: [Cap],
  should_stop: fn() -> Bool,
) {
  var shares = copy start.shares, expected_error = @error(start)
  for slot, edit blend in shares {
    for at, edit share in blend { share -= @step_size * slopes[slot][at] }
    make_blend(edit blend)
    for at, share in blend {
      change = share - start.shares[slot][at]
      expected_error += change * (slopes[slot][at] + change / (2.0 * @step_size))
    }
  }

  next = point_at(shares, matrix, caps, should_stop)
  error = @error(next)
  if error > expected_error * (1.0 + 1e-9) {
    @step_size /= 2.0
    return
  }

  @streak = if error > @error(@current) { 0 } else { @streak + 1 }
  @step_size = min(@step_size * 1.05, 1e6)
  @previous = replace(edit @current, next)
}

fn Relaxation.error(self, point: Point) -> F64 {
  var sum = 0.0
  for cap, excess in point.excesses {
    if excess > 0.0 { sum += @stiffness[cap] * excess * excess }
  }

  sum / 2.0
}

fn point_at(
  take shares: List<List<F64>>,
  matrix: Matrix,
  caps: [Cap],
  should_stop: fn() -> Bool,
) -> Point {
  var excesses = caps.map(cap => -F64(cap.most))
  for slot, cells in matrix.cells {
    stop_if(should_stop)
    for at, share in shares[slot] {
      if share == 0.0 { continue }
      for load in cells[at].loads { excesses[load.cap] += share * F64(load.amount) }
    }
  }

  Point { shares, excesses }
}

// Carries on in the direction from `previous`, for a fraction of that distance.
fn Point.extended(self, previous: Point, fraction: F64) -> Point {
  Point {
    shares: List.filled_by(
      @shares.size,
      slot => extend(@shares[slot], previous.shares[slot], fraction),
    ),
    excesses: extend(@excesses, previous.excesses, fraction),
  }
}

fn extend(now: [F64], before: [F64], fraction: F64) -> List<F64> {
  List.filled_by(now.size, at => now[at] + fraction * (now[at] - before[at]))
}

// Moves to the nearest shares that aren't negative and add up to 1.
fn make_blend(edit shares: List<F64>) {
  var cut = -F64.infinity(), kept = shares.size + 1
  loop {
    var sum = 0.0, count = 0
    for share in shares {
      if share > cut { (sum, count) = (sum + share, count + 1) }
    }

    if count >= kept or count == 0 { break }
    (cut, kept) = ((sum - 1.0) / F64(count), count)
  }

  for edit share in shares { share = max(share - cut, 0.0) }
}

// Puts the weights, one for each cap, to the proof.
fn is_conclusive(
  weights: [Weight],
  choices: [Choices],
  caps: [Cap],
  should_stop: fn() -> Bool,
) -> Bool {
  claim if succeeds and result {
    every menu: [Int] { not is_candidate(choices, caps, menu) }
  }

  var weighted = List<WeightedCap>()
  for index, weight in weights {
    invariant every menu: [Int] {
      if is_candidate(choices, caps, menu) { weighted.all(cap => is_under_weighted(cap, menu)) }
    }

    if weight > 0 { weighted.push(:whole(caps[index], weight)) }
  }

  rules_out_every_menu(choices, weighted, should_stop)
}

// The proof's own test, in floats, with a margin for the rounding of the weights.
fn seems_conclusive(forces: [F64], slopes: [List<F64>], caps: [Cap]) -> Bool {
  var gap = 0.0, size = 0.0
  for slot_slopes in slopes {
    var least = F64.infinity()
    for slope in slot_slopes { least = min(least, slope) }
    (gap, size) = (gap + least, size + least.abs())
  }

  for index, cap in caps {
    allowed = forces[index] * F64(cap.most)
    (gap, size) = (gap - allowed, size + allowed.abs())
  }

  gap > 1e-6 * size
}

// A weight times any of its cap's amounts is at most 2^96, so the proof's sums fit in an i128.
fn whole_weights(forces: [F64], scales: [Int]) -> List<Weight> {
  pulls = List.filled_by(forces.size, cap => forces[cap] * F64(scales[cap]))
  var strongest = 0.0
  for pull in pulls { strongest = max(strongest, pull) }
  List.filled_by(pulls.size, cap => {
    share = (pulls[cap] / strongest * F64(1 << 28)).round().to_int() else panic("it's at most 2^28")
    Weight(i128(share) * ((i128(1) << 68) / scales[cap]))
  })
}
