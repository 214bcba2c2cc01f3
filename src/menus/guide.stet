// The guesswork of the exhaustive search: which cap to look at next, and which dishes to try. It
// affects only how soon the search ends, so the search's proof assumes nothing about it.
import random { Rng }
import ./caps { Cap }
import ./matrix { Bundle, bundles_by_slot }
import ./problem { Choices }

// The part that one of a slot's bundles has had in the dead ends so far.
type Blame { bundle: Int, share: F64 = 0.0 }

pub type Guide {
  pub readonly bundles: List<List<Bundle>>,  // by slot
  pending: Deque<Int>,
  is_pending: List<Bool>,     // by cap
  blames: List<List<Blame>>,  // by slot, largest first
  rng: Rng,
  pub work_left: Int = 0,
}

pub fn Guide.new(choices: [Choices], caps: [Cap], seed: u64, should_stop: fn() -> Bool) -> Guide {
  var pending = Deque<Int>()
  for index in 0..caps.size { pending.push_back(index) }
  Guide {
    bundles: bundles_by_slot(choices, caps, should_stop),
    pending,
    is_pending: List.filled(caps.size, true),
    blames: List.filled(choices.size, List<Blame>()),
    rng: random.new(seed),
  }
}

pub fn Guide.next_cap(edit self) -> Int? {
  index = try @pending.pop_front()
  @is_pending[index] = false
  index
}

// Queues the caps that may be tighter now that the slot has only these dishes left. A cap
// isn't, if the slot still has a choice as light as its lightest was.
pub fn Guide.note_narrowed(edit self, slot: Int, dishes: [Int]) {
  @work_left -= 4 * @bundles[slot].size + dishes.size
  for bundle in @bundles[slot] {
    if dishes.any(dish => bundle.amounts.value[dish] == bundle.lightest) { continue }
    for index in bundle.caps {
      if not @is_pending[index] {
        @is_pending[index] = true
        @pending.push_back(index)
      }
    }
  }
}

pub fn Guide.note_dead_end(edit self, index: Int, cap: Cap) {
  for slot in cap.slots {
    bundle = @bundles[slot].partition_point(each => each.caps[0] <= index) - 1
    edit blames = @blames[slot]
    if not blames.any(blame => blame.bundle == bundle) { blames.push(Blame { bundle }) }
    for edit blame in blames {
      if blame.bundle == bundle { blame.share += 1.0 / F64(cap.slots.size) }
    }

    blames.sort_by(blame => -blame.share)
    @work_left -= 8 * blames.size
  }

  while @next_cap() is not none {}
}

// Picks an open slot, and some of its dishes to try first. It goes where the dead ends have been,
// and splits the dishes only as far as the cap to blame tells them apart, so that ten kinds of fish
// don't each have to fail in turn.
pub fn Guide.pick(edit self, choices: [Choices]) -> (Int, List<Int>)? {
  var best: (Int, Blame?)? = none, best_score = 0.0
  for slot, dishes in choices {
    if dishes.value.size == 1 { continue }
    blame = @worst_open_blame(slot, dishes.value)
    score = (blame?.share else 0.0) + 0.01 / F64(dishes.value.size)
    if score > best_score { (best, best_score) = ((slot, blame), score) }
    @work_left -= 4 + if @blames[slot].is_empty() { 0 } else { dishes.value.size }
  }

  (slot, blame) = try best
  dishes = choices[slot].value
  dish = dishes[@rng.below(dishes.size)]
  some(Blame { bundle, .. }) = blame else return (slot, [dish])
  amounts = @bundles[slot][bundle].amounts.value
  (slot, dishes.filter(other => amounts[other] == amounts[dish]))
}

// The slot's largest blame, among the caps to which it still matters which dish is chosen.
fn Guide.worst_open_blame(self, slot: Int, dishes: [Int]) -> Blame? {
  @blames[slot].first_where(blame => {
    amounts = @bundles[slot][blame.bundle].amounts.value
    dishes.any(dish => amounts[dish] != amounts[dishes[0]])
  })
}
