// The dishes that a cafeteria can cook, what's in them, and how a rule picks some out.
import json { Json }
import ./mistake { Mistake, check_declared }
import ./pantry { Amount, Food, Ingredients, Pantry, Recipe, check_food_names, is_safe }
import ./quantity { Quantity }

// An empty list is refused, since it could as well mean "any" as "none".
pub type Names = List<Text> where not it.is_empty(), "can't be empty"

// The amounts are what the kitchen uses each time that the dish is on the menu.
pub data Dish is Json {
  courses: Names,
  meals: Names? = none,  // With none, it suits any meal.
  tags: List<Text> = [],
  ingredients: Recipe = Map(),
  allergens: List<Text>? = none,  // These are added to those of the ingredients.
  equipment: Map<Text, Amount> = Map(),
}

// Picks the dishes that pass every test that's given, so with no tests it picks them all.
pub data Selection is Json {
  named: Names? = none,        // is one of these
  tagged: Names? = none,       // has any of these tags
  containing: Names? = none,   // has any of these ingredients, at any depth
  free_of: Names? = none,      // is known to have none of these allergens
  may_contain: Names? = none,  // isn't known to be free of all of these
}

// What's known of a dish's allergens. It may have any allergen unless `unlabeled` is empty.
pub data AllergenReport { dish: Text, contains: List<Text>, unlabeled: List<Text> }

// The words that a description declares before it uses them.
pub data Vocabulary { allergens: List<Text>, tags: List<Text>, equipment: List<Text> }

// How much of each ingredient is in something, counting both a sauce and its parts.
type Contents = Map<Text, Quantity>

pub data Entry { name: Text, dish: Dish, contents: Contents }

pub type Kitchen {
  pub readonly vocabulary: Vocabulary,
  pub readonly pantry: Pantry,
  pub readonly entries: List<Entry>,
}

pub fn Kitchen.new(
  vocabulary: Vocabulary,
  ingredients: Ingredients,
  dishes: Map<Text, Dish>,
) -> Kitchen {
  pantry = Pantry(ingredients, vocabulary.allergens)
  var per_unit = Map<Text, Contents>()
  for name in pantry.parts_first {
    food = ingredients.get(name) else panic("the order lists only ingredients")
    per_unit[name] = contents_of(food.made_of, per_unit)
  }

  var entries = List<Entry>()
  for name, dish in dishes {
    user = "the dish \"{name}\""
    check_food_names(dish.food(), pantry.parts_first, vocabulary.allergens, user)
    check_declared(dish.tags, vocabulary.tags, "tag", user)
    check_declared(dish.equipment.keys(), vocabulary.equipment, "equipment", user)
    entries.push(Entry { name, dish, contents: contents_of(dish.ingredients, per_unit) })
  }

  Kitchen { vocabulary, pantry, entries }
}

fn Dish.food(self) -> Food { Food { allergens: @allergens, made_of: @ingredients } }

fn contents_of(recipe: Recipe, per_unit: Map<Text, Contents>) -> Contents {
  var contents = Contents()
  for part, amount in recipe {
    quantity = Quantity.from_amount(amount)
    add_to(edit contents, part, quantity)
    for inner, share in per_unit.get(part) else panic("a part is worked out before its whole") {
      add_to(edit contents, inner, share.times(quantity))
    }
  }

  contents
}

fn add_to(edit contents: Contents, ingredient: Str, quantity: Quantity) {
  edit total = contents.get_or_insert(ingredient, Quantity.whole(0))
  total = total.plus(quantity)
}

pub fn Kitchen.find_dish(self, name: Str) -> Int? {
  @entries.find_where(entry => entry.name == name)
}

// Says of each dish whether it's picked. `user` names the rule, for a mistake's message.
pub fn Kitchen.select(self, selection: Selection, user: Str) -> List<Bool> {
  check_declared(selection.named else [], @entries.map(entry => entry.name), "dish", user)
  check_declared(selection.tagged else [], @vocabulary.tags, "tag", user)
  check_declared(selection.containing else [], @pantry.parts_first, "ingredient", user)
  check_declared(selection.free_of else [], @vocabulary.allergens, "allergen", user)
  check_declared(selection.may_contain else [], @vocabulary.allergens, "allergen", user)
  @entries.map(entry => @picks(selection, entry))
}

fn Kitchen.picks(self, selection: Selection, entry: Entry) -> Bool {
  spec food = Food { allergens: entry.dish.allergens, made_of: entry.dish.ingredients }

  // A rule that asks for a safe dish can't be met by an unsafe one.
  claim if result and selection.free_of is some(allergens) {
    every allergen in allergens { is_safe(@pantry.ingredients, food, allergen) }
  }

  // A rule that limits an allergen misses no dish that might have it.
  claim if not result
      and selection is Selection {
        named: none,
        tagged: none,
        containing: none,
        free_of: none,
        may_contain: some(allergens),
      } {
    every allergen in allergens { is_safe(@pantry.ingredients, food, allergen) }
  }

  if selection.named is some(names) and not names.has(entry.name) { return false }
  if selection.tagged is some(tags) and not tags.any(tag => entry.dish.tags.has(tag)) {
    return false
  }

  if selection.containing is some(names) and not names.any(name => entry.contents.has(name)) {
    return false
  }

  if selection.free_of is some(allergens) and not @is_free_of_all(entry.dish, allergens) {
    return false
  }

  if selection.may_contain is some(allergens) and @is_free_of_all(entry.dish, allergens) {
    return false
  }

  true
}

fn Kitchen.is_free_of_all(self, dish: Dish, allergens: [Text]) -> Bool {
  food = dish.food()
  for allergen in allergens {
    if not @pantry.is_free_of(food, allergen) { return false }
  }

  true
}

pub fn Kitchen.allergen_reports(self) -> List<AllergenReport> {
  @entries.map(entry => {
    var foods: List<(Text, Food)> = [(entry.name, entry.dish.food())]
    for name, _ in entry.contents {
      foods.push((name, @pantry.ingredients.get(name) else panic("contents are ingredients")))
    }

    AllergenReport {
      dish: entry.name,
      contains: @vocabulary.allergens.filter(allergen => {
        foods.any(((_, food)) => food.allergens is some(label) and label.has(allergen))
      }),
      unlabeled: foods.filter(((_, food)) => food.lacks_information()).map(((name, _)) => name),
    }
  })
}
