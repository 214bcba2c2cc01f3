// The guesswork of the search within a budget. It hopes that each slot can keep a former dish, and
// sends the search to wherever that hope fails. It affects only how soon the search ends.
import ./caps { Cap, least_amount }
import ./guide { Guide }
import ./matrix { Bundle }
import ./novelty { Floor, Former, least_former }
import ./problem { Choices }
import ./stopping { stop_if }

pub type Scout {
  // For each slot, its former dishes, or all its choices if it has none left.
  hopes: List<Choices>,
  room: List<Int>,  // For each cap, what the lightest of those dishes leave of it.
  size: List<Int>,  // How many slots each cap has.
}

pub fn Scout.new(caps: [Cap]) -> Scout {
  Scout { hopes: [], room: caps.map(cap => cap.most), size: caps.map(cap => cap.slots.size) }
}

// Catches up with the choices, which usually differ from the last ones in just a few slots.
pub fn Scout.look(
  edit self,
  former: Former,
  choices: [Choices],
  edit guide: Guide,
  should_stop: fn() -> Bool,
) {
  guide.work_left -= 20 * choices.size + @room.size
  for slot, dishes in choices {
    staying = former[slot].filter(dish => dishes.value.has(dish))
    hope: Choices = if staying.is_empty() { dishes } else { Frozen.of(staying) }
    if slot < @hopes.size and @hopes[slot] == hope { continue }

    stop_if(should_stop)
    if slot < @hopes.size {
      @add(replace(edit @hopes[slot], hope), guide.bundles[slot], -1)
    } else {
      @hopes.push(hope)
    }

    @add(hope, guide.bundles[slot], 1)
    guide.work_left -= guide.bundles[slot].size * (4 + hope.value.size)
  }
}

fn Scout.add(edit self, dishes: Choices, bundles: [Bundle], times: Int) {
  for bundle in bundles {
    amount = least_amount(dishes, bundle.amounts.value)
    if amount == 0 { continue }
    for cap in bundle.caps { @room[cap] -= times * amount }
  }
}

// The caps that the hopes pass. The smallest are first, since they leave the most slots spare.
pub fn Scout.passed_caps(self) -> List<Int> {
  var passed = List<Int>()
  for cap, room in @room {
    if room < 0 { passed.push(cap) }
  }

  passed.sorted_by(cap => @size[cap])
}

// Picks a slot, and some of its dishes to try first. With none, the hopes are a menu.
pub fn Scout.pick(
  self,
  choices: [Choices],
  caps: [Cap],
  edit guide: Guide,
  should_stop: fn() -> Bool,
) -> (Int, List<Int>)? {
  cap = @passed_caps().first() else return @pick_open(edit guide, should_stop)
  amounts = caps[cap].amounts.value
  slot = caps[cap].slots.max_by(
    each => least_amount(@hopes[each], amounts) - least_amount(choices[each], amounts)
  ) else panic("a cap with no slots is a dead end")
  hoped = least_amount(@hopes[slot], amounts)
  (slot, choices[slot].value.filter(dish => amounts[dish] < hoped))
}

// Of the slots with several hopes, takes the one in which the fewest would pass no cap.
fn Scout.pick_open(self, edit guide: Guide, should_stop: fn() -> Bool) -> (Int, List<Int>)? {
  var best: (Int, List<Int>)? = none, fewest = Int.max_value()
  for slot, dishes in @hopes {
    if dishes.value.size == 1 { continue }
    stop_if(should_stop)
    guide.work_left -= 2 * guide.bundles[slot].size * dishes.value.size
    fitting = @fitting(dishes, guide.bundles[slot])
    if fitting.size < fewest {
      (best, fewest) = ((slot, [fitting.first() else dishes.value[0]]), fitting.size)
    }

    if fewest <= 1 { break }
  }

  best
}

fn Scout.fitting(self, dishes: Choices, bundles: [Bundle]) -> List<Int> {
  var fitting = copy dishes.value
  for bundle in bundles {
    var room = Int.max_value()
    for cap in bundle.caps { room = min(room, @room[cap]) }
    lightest = least_amount(dishes, bundle.amounts.value)
    fitting.retain(dish => bundle.amounts.value[dish] - lightest <= room)
  }

  fitting
}

pub fn Scout.menu(self) -> List<Int> { @hopes.map(dishes => dishes.value[0]) }

// The step that raises the floor the most, which is the last saving that the cap needs if it takes
// the largest first. With none, the slots that are no longer spare may be enough.
pub fn best_step(former: Former, choices: [Choices], cap: Cap, floor: Floor) -> Int? {
  amounts = cap.amounts.value
  var room = cap.most, savings = List<Int>()
  for slot in cap.slots {
    lightest = least_amount(choices[slot], amounts)
    room -= lightest
    if floor.is_spare[slot]
        and least_former(former[slot], choices[slot], amounts) is some(staying) {
      savings.push(staying - lightest)
    }
  }

  for saving in savings.sorted() {
    if saving > room { return saving }
    room -= saving
  }

  none
}
