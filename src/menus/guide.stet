// The guesswork of the exhaustive search: which cap to look at next, and which dish to try. It
// affects only how soon the search ends, so the search's proof assumes nothing about it.
import random { Rng }
import ./caps { Cap }
import ./matrix { Bundle, bundles_by_slot }
import ./problem { Choices }

pub type Guide {
  bundles: List<List<Bundle>>,  // by slot
  pending: Deque<Int>,
  is_pending: List<Bool>,  // by cap
  blame: List<F64>,        // For each slot, its share in the dead ends so far.
  rng: Rng,
  pub work_left: Int = 0,
}

pub fn Guide.new(choices: [Choices], caps: [Cap], seed: u64) -> Guide {
  var pending = Deque<Int>()
  for index in 0..caps.size { pending.push_back(index) }
  Guide {
    bundles: bundles_by_slot(choices, caps),
    pending,
    is_pending: List.filled(caps.size, true),
    blame: List.filled(choices.size, 1.0),
    rng: random.new(seed),
  }
}

pub fn Guide.next_cap(edit self) -> Int? {
  index = try @pending.pop_front()
  @is_pending[index] = false
  index
}

// Queues the caps that may be tighter now that the slot has only these dishes left. A cap
// isn't, if the slot still has a choice as light as its lightest was.
pub fn Guide.note_narrowed(edit self, slot: Int, dishes: [Int]) {
  @work_left -= 4 * @bundles[slot].size + dishes.size
  for bundle in @bundles[slot] {
    if dishes.any(dish => bundle.amounts.value[dish] == bundle.lightest) { continue }
    for index in bundle.caps {
      if not @is_pending[index] {
        @is_pending[index] = true
        @pending.push_back(index)
      }
    }
  }
}

pub fn Guide.note_dead_end(edit self, cap: Cap) {
  for slot in cap.slots { @blame[slot] += 1.0 / F64(cap.slots.size) }
  while @next_cap() is not none {}
}

// Picks an open slot that has few choices and much blame, and a dish to try there.
pub fn Guide.pick(edit self, choices: [Choices]) -> (Int, Int)? {
  @work_left -= 4 * choices.size
  var best: Int? = none, best_score = 0.0
  for slot, dishes in choices {
    score = @blame[slot] / F64(dishes.value.size)
    if dishes.value.size > 1 and score > best_score { (best, best_score) = (slot, score) }
  }

  slot = try best
  (slot, choices[slot].value[@rng.below(choices[slot].value.size)])
}
