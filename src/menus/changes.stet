// Lists how one menu differs from another, course by course.
import ./calendar { Day, Place }
import ./meaning { Serving }
import ./menus { place_for }

// The dishes that leave one course of one meal, and those that join it. Each list is sorted.
pub data Change { day: Day, meal: Text, course: Text, going: List<Text>, coming: List<Text> }

// The changes are in the order of `after`, followed by those to courses that only `before` has.
pub fn changes_between(before: [Serving], after: [Serving]) -> List<Change> {
  (had, has) = (dishes_by_place(before), dishes_by_place(after))
  var changes = List<Change>()
  for place in has.keys() + had.keys().filter(place => not has.has(place)) {
    going = surplus(had.get(place) else [], has.get(place) else [])
    coming = surplus(has.get(place) else [], had.get(place) else [])
    if going.is_empty() and coming.is_empty() { continue }
    changes.push(Change { day: place.day, meal: place.meal, course: place.course, going, coming })
  }

  changes
}

pub fn dishes_by_place(menu: [Serving]) -> Map<Place, List<Text>> {
  var dishes = Map<Place, List<Text>>()
  for serving in menu {
    dishes.get_or_insert(place_for(serving), []).push(serving.dish)
  }

  dishes
}

// What's left of these dishes once each of the others has been matched with one of them.
fn surplus(dishes: [Text], others: [Text]) -> List<Text> {
  var left = copy dishes
  for other in others {
    if left.find(other) is some(at) { _ = left.remove(at) }
  }

  left.sorted()
}
