// The guesswork of the exhaustive search: which cap to look at next, and which dish to try. It
// affects only how soon the search ends, so the search's proof assumes nothing about it.
import random { Rng }
import ./caps { Cap, least_amount }
import ./problem { Amounts, Choices }

// Caps on one slot that share their amounts. They needn't be looked at again while the slot still
// has a choice as light as its lightest was.
type Watch { amounts: Amounts, lightest: Int, caps: List<Int> }

pub type Guide {
  watches: List<List<Watch>>,  // by slot
  pending: Deque<Int>,
  is_pending: List<Bool>,  // by cap
  blame: List<F64>,        // For each slot, its share in the dead ends so far.
  rng: Rng,
  pub work_left: Int = 0,
}

pub fn Guide.new(choices: [Choices], caps: [Cap], seed: u64) -> Guide {
  var watches = List.filled(choices.size, List<Watch>())
  var first_alike = 0  // The caps from this one on have the same amounts.
  for index, cap in caps {
    if cap.amounts != caps[first_alike].amounts { first_alike = index }
    for slot in cap.slots {
      if edit watches[slot].last() is some(watch) and watch.caps[0] >= first_alike {
        watch.caps.push(index)
      } else {
        lightest = least_amount(choices[slot], cap.amounts.value)
        watches[slot].push(Watch { amounts: cap.amounts, lightest, caps: [index] })
      }
    }
  }

  var pending = Deque<Int>()
  for index in 0..caps.size { pending.push_back(index) }
  Guide {
    watches,
    pending,
    is_pending: List.filled(caps.size, true),
    blame: List.filled(choices.size, 1.0),
    rng: random.new(seed),
  }
}

pub fn Guide.next_cap(edit self) -> Int? {
  index = try @pending.pop_front()
  @is_pending[index] = false
  index
}

// Queues the caps that may be tighter now that the slot has only these dishes left.
pub fn Guide.note_narrowed(edit self, slot: Int, dishes: [Int]) {
  @work_left -= 4 * @watches[slot].size + dishes.size
  for watch in @watches[slot] {
    if dishes.any(dish => watch.amounts.value[dish] == watch.lightest) { continue }
    for index in watch.caps {
      if not @is_pending[index] {
        @is_pending[index] = true
        @pending.push_back(index)
      }
    }
  }
}

pub fn Guide.note_dead_end(edit self, cap: Cap) {
  for slot in cap.slots { @blame[slot] += 1.0 / F64(cap.slots.size) }
  while @next_cap() is not none {}
}

// Picks an open slot that has few choices and much blame, and a dish to try there.
pub fn Guide.pick(edit self, choices: [Choices]) -> (Int, Int)? {
  @work_left -= 4 * choices.size
  var best: Int? = none, best_score = 0.0
  for slot, dishes in choices {
    score = @blame[slot] / F64(dishes.value.size)
    if dishes.value.size > 1 and score > best_score { (best, best_score) = (slot, score) }
  }

  slot = try best
  (slot, choices[slot].value[@rng.below(choices[slot].value.size)])
}
