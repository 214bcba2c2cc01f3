// The dishes that a cafeteria can cook, what's in them, and how a rule picks some out.
import json { Json }
import ./mistake { Mistake, check_declared }
import ./pantry {
  AllergenReport, Amount, Contents, Food, Ingredients, Pantry, Recipe, are_contents_of,
  check_food_names, deepest, has_amounts, is_in, is_labeled_from, is_report_of, is_safe,
}

pub const max_dishes = 2000

// An empty list is refused, since it could as well mean "any" as "none".
pub type Names = List<Text> where not it.is_empty(), "can't be empty"

// The amounts are what the kitchen uses each time that the dish is on the menu.
pub data Dish {
  courses: Names,
  meals: Names? = none,  // With none, it suits any meal.
  tags: List<Text> = [],
  ingredients: Recipe = Map(),
  allergens: List<Text>? = none,  // These are added to those of the ingredients.
  equipment: Map<Text, Amount> = Map(),
}

Dish is Json { null_is_none = false }

// Picks the dishes that pass every test that's given, so with no tests it picks them all.
pub data Selection {
  named: Names? = none,        // is one of these
  tagged: Names? = none,       // has any of these tags
  containing: Names? = none,   // has any of these ingredients, at any depth
  free_of: Names? = none,      // is known to have none of these allergens
  may_contain: Names? = none,  // isn't known to be free of all of these
}

Selection is Json { null_is_none = false }

// The words that a description declares before it uses them.
pub data Vocabulary { allergens: List<Text>, tags: List<Text>, equipment: List<Text> }

pub data Entry { name: Text, dish: Dish, contents: Contents }

pub type Kitchen {
  pub readonly vocabulary: Vocabulary,
  pub readonly pantry: Pantry,
  pub readonly entries: List<Entry>,
  pub readonly dishes: ProofOnly<Map<Text, Dish>>,  // as they were described
}
  claim are_entries_of(@dishes, @entries)
  claim every entry in @entries {
    @dishes.get(entry.name) is some(dish) and identical(dish, entry.dish)
  }
  claim every entry in @entries {
    are_contents_of(@pantry.ingredients, entry.dish.ingredients, entry.contents)
      and has_amounts(
        @pantry.ingredients,
        entry.dish.ingredients,
        entry.contents,
        deepest(@pantry.ingredients),
      )
      and is_labeled_from(@pantry.allergens, food_of(entry.dish))
  }

pub fn Kitchen.new(
  vocabulary: Vocabulary,
  ingredients: Ingredients,
  dishes: Map<Text, Dish>,
) -> Kitchen {
  proved require dishes.size <= max_dishes
  claim if succeeds {
    identical(result.pantry.ingredients, ingredients) and identical(result.dishes, dishes)
  }

  pantry = Pantry(ingredients, vocabulary.allergens)
  names = ingredients.keys()
  var entries = List<Entry>()
  for at, listed in dishes.entry_list() {
    invariant entries.size == at and every i, entry in entries {
      entry.name == dishes.entry_list()[i].key
        and identical(entry.dish, dishes.entry_list()[i].value)
    }

    (name, dish) = (listed.key, listed.value)
    user = "the dish \"{name}\""
    check_food_names(dish.food(), names, vocabulary.allergens, user)
    check_declared(dish.tags, vocabulary.tags, "tag", user)
    check_declared(dish.equipment.keys(), vocabulary.equipment, "equipment", user)
    entries.push(Entry { name, dish, contents: pantry.contents_of(dish.ingredients) })
  }

  Kitchen { vocabulary, pantry, entries, dishes: proof_only(dishes) }
}

pub spec fn are_entries_of(dishes: Map<Text, Dish>, entries: [Entry]) -> Bool {
  entries.size == dishes.size and every i, listed in dishes.entry_list() {
    entries[i].name == listed.key and identical(entries[i].dish, listed.value)
  }
}

fn Dish.food(self) -> Food { Food { allergens: @allergens, made_of: @ingredients } }

pub spec fn food_of(dish: Dish) -> Food {
  Food { allergens: dish.allergens, made_of: dish.ingredients }
}

pub fn Kitchen.find_dish(self, name: Str) -> Int? {
  claim (result is not none) == @dishes.has(name)
  claim if result is some(dish) { 0 <= dish < @entries.size and @entries[dish].name == name }

  @entries.find_where(entry => entry.name == name)
}

// Says of each dish whether it's picked. `user` names the rule, for a mistake's message.
pub fn Kitchen.select(self, selection: Selection, user: Str) -> List<Bool> {
  claim if succeeds {
    result.size == @entries.size and every at, entry in @entries {
      result[at] == is_selected(@pantry.ingredients, selection, entry.name, entry.dish)
    }
  }

  check_declared(selection.named else [], @entries.map(entry => entry.name), "dish", user)
  check_declared(selection.tagged else [], @vocabulary.tags, "tag", user)
  check_declared(selection.containing else [], @pantry.ingredients.keys(), "ingredient", user)
  check_declared(selection.free_of else [], @pantry.allergens, "allergen", user)
  check_declared(selection.may_contain else [], @pantry.allergens, "allergen", user)
  @entries.map(entry => @picks(selection, entry))
}

fn Kitchen.picks(self, selection: Selection, entry: Entry) -> Bool {
  spec food = food_of(entry.dish)

  proved require are_contents_of(@pantry.ingredients, entry.dish.ingredients, entry.contents)
  proved require if selection.free_of is some(allergens) {
    allergens.all(allergen => @pantry.allergens.has(allergen))
  }

  proved require if selection.may_contain is some(allergens) {
    allergens.all(allergen => @pantry.allergens.has(allergen))
  }

  claim result == is_selected(@pantry.ingredients, selection, entry.name, entry.dish)

  // A rule that asks for a safe dish can't be met by an unsafe one.
  claim if result and selection.free_of is some(allergens) {
    every allergen in allergens { is_safe(@pantry.ingredients, food, allergen) }
  }

  // A rule that limits an allergen misses no dish that might have it.
  claim if not result
      and selection is Selection {
        named: none,
        tagged: none,
        containing: none,
        free_of: none,
        may_contain: some(allergens),
      } {
    every allergen in allergens { is_safe(@pantry.ingredients, food, allergen) }
  }

  if selection.named is some(names) and not names.has(entry.name) { return false }
  if selection.tagged is some(tags) and not tags.any(tag => entry.dish.tags.has(tag)) {
    return false
  }

  if selection.containing is some(names) and not names.any(name => entry.contents.has(name)) {
    return false
  }

  if selection.free_of is some(allergens) and not @is_free_of_all(entry.dish, allergens) {
    return false
  }

  if selection.may_contain is some(allergens) and @is_free_of_all(entry.dish, allergens) {
    return false
  }

  true
}

fn Kitchen.is_free_of_all(self, dish: Dish, allergens: [Text]) -> Bool {
  claim result == every allergen in allergens {
    @pantry.allergens.has(allergen) and is_safe(@pantry.ingredients, food_of(dish), allergen)
  }

  food = dish.food()
  for allergen in allergens {
    if not @pantry.is_free_of(food, allergen) { return false }
  }

  true
}

// The dish passes each test that the selection has.
pub spec fn is_selected(
  ingredients: Ingredients,
  selection: Selection,
  name: Str,
  dish: Dish,
) -> Bool {
  opaque
  (if selection.named is some(names) { names.has(name) } else { true })
    and (if selection.tagged is some(tags) {
      any tag in tags { dish.tags.has(tag) }
    } else {
      true
    })
    and (if selection.containing is some(parts) {
      any part in parts { is_in(ingredients, dish.ingredients, part) }
    } else {
      true
    })
    and (if selection.free_of is some(allergens) {
      every allergen in allergens { is_safe(ingredients, food_of(dish), allergen) }
    } else {
      true
    })
    and (if selection.may_contain is some(allergens) {
      any allergen in allergens { not is_safe(ingredients, food_of(dish), allergen) }
    } else {
      true
    })
}

pub fn Kitchen.allergen_reports(self) -> List<AllergenReport> {
  claim result.size == @entries.size and every at, entry in @entries {
    is_report_of(@pantry.ingredients, entry.name, food_of(entry.dish), result[at])
  }

  @entries.map(entry => @pantry.report(entry.name, entry.dish.food(), entry.contents))
}
