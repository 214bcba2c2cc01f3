// Lists how one menu differs from another, course by course.
import ./calendar { Day, Place, Serving }
import ./meaning { are_changes, place_of, times_coming, times_going }

// The dishes that leave one course of one meal, and those that join it. Each list is sorted.
pub data Change { day: Day, meal: Text, course: Text, going: List<Text>, coming: List<Text> }

pub fn Change.place(self) -> Place { Place { day: @day, meal: @meal, course: @course } }

// The changes are in the order of `after`, followed by those to courses that only `before` has.
pub fn changes_between(before: [Serving], after: [Serving]) -> List<Change> {
  claim are_changes(before, result, after)

  (had, has) = (dishes_by_place(before), dishes_by_place(after))
  places = Set.of(has.keys() + had.keys()).keys()
  var changes = List<Change>()
  for at, place in places {
    invariant every serving: Serving {
      is_done = places[..at].has(place_of(serving))
      extra = if is_done { before.count_of(serving) - after.count_of(serving) } else { 0 }
      times_going(changes, serving) == max(extra, 0)
        and times_coming(changes, serving) == max(-extra, 0)
    }

    going = surplus(had.get(place) else [], has.get(place) else [])
    coming = surplus(has.get(place) else [], had.get(place) else [])
    if going.is_empty() and coming.is_empty() { continue }
    changes.push(Change { day: place.day, meal: place.meal, course: place.course, going, coming })
  }

  changes
}

pub fn dishes_by_place(menu: [Serving]) -> Map<Place, List<Text>> {
  claim every serving: Serving {
    (result.get(place_of(serving)) else []).count_of(serving.dish) == menu.count_of(serving)
  }

  var dishes = Map<Place, List<Text>>()
  for at, serving in menu {
    invariant every each: Serving {
      (dishes.get(place_of(each)) else []).count_of(each.dish) == menu[..at].count_of(each)
    }

    dishes.get_or_insert(serving.place(), []).push(serving.dish)
  }

  dishes
}

// What's left of these dishes once each of the others has been matched with one of them.
fn surplus(dishes: [Text], others: [Text]) -> List<Text> {
  claim every dish: Text {
    result.count_of(dish) == max(dishes.count_of(dish) - others.count_of(dish), 0)
  }

  var left = copy dishes
  for done, other in others {
    invariant every dish: Text {
      left.count_of(dish) == max(dishes.count_of(dish) - others[..done].count_of(dish), 0)
    }

    if left.find(other) is some(at) { _ = left.remove(at) }
  }

  left.sorted()
}
