// Ingredients, the sauces that are made of them, and the allergens that they pass on to a dish.
import graph
import json { Json }
import ./mistake { Mistake, check_declared }

// A weight, a time or a count, in whatever unit the description uses for that thing throughout.
pub type Amount = Decimal(6) where it >= 0, "can't be negative"

// How much of each ingredient goes into a dish, or into one unit of a sauce.
pub type Recipe = Map<Text, Amount>

// A plain ingredient, a sauce or a dish.
pub data Food is Json {
  // The whole allergen label. An empty list says that there are none, and none says nothing.
  allergens: List<Text>? = none,
  made_of: Recipe = Map(),
}

pub type Ingredients = Map<Text, Food>

pub type Pantry {
  pub readonly ingredients: Ingredients,
  pub readonly parts_first: List<Text>,  // Every sauce comes after all that it's made of.
  free_of: Map<Text, Set<Text>>,         // For each allergen, the ingredients known not to have it.
}
  claim every allergen, names in @free_of { are_all_safe(@ingredients, names, allergen) }

pub fn Pantry.new(ingredients: Ingredients, allergens: [Text]) -> Pantry {
  claim if succeeds { identical(result.ingredients, ingredients) }

  names = ingredients.keys()
  var needs = List<(Text, Text)>()
  for name, food in ingredients {
    check_food_names(food, names, allergens, "the ingredient \"{name}\"")
    for part, _ in food.made_of { needs.push((name, part)) }
  }

  parts_first = match graph.dependency_order(names, needs) {
    :sorted(order) => order
    :cycle(ring) => fail Mistake { message: "the ingredient \"{ring[0]}\" is made of itself" }
  }

  var free_of = Map<Text, Set<Text>>()
  for allergen in allergens {
    free_of[allergen] = find_free_ingredients(ingredients, parts_first, allergen)
  }

  Pantry { ingredients, parts_first, free_of }
}

pub fn check_food_names(food: Food, ingredients: [Text], allergens: [Text], user: Str) {
  check_declared(food.allergens else [], allergens, "allergen", user)
  check_declared(food.made_of.keys(), ingredients, "ingredient", user)
}

// A food with a recipe needs no label of its own, because its parts speak for it.
pub fn Food.lacks_information(self) -> Bool { @allergens is none and @made_of.is_empty() }

// Returns true only if the food is known not to have the allergen.
pub fn Pantry.is_free_of(self, food: Food, allergen: Str) -> Bool {
  claim if result { is_safe(@ingredients, food, allergen) }

  free = @free_of.get(allergen) else return false
  prove every chain: [Text] {
    if leads_into(@ingredients, food, chain) and free.has(chain[0]) {
      free.has(chain[chain.size - 1])
    }
  }

  food.is_free_given(free, allergen)
}

fn Food.is_free_given(self, free_ingredients: Set<Text>, allergen: Str) -> Bool {
  if @lacks_information() { return false }
  if @allergens is some(label) and label.has(allergen) { return false }
  @made_of.all((part, _) => free_ingredients.has(part))
}

fn find_free_ingredients(
  ingredients: Ingredients,
  parts_first: [Text],
  allergen: Str,
) -> Set<Text> {
  claim are_all_safe(ingredients, result, allergen)

  var free = Set<Text>()
  for name in parts_first {
    invariant are_all_safe(ingredients, free, allergen)

    food = ingredients.get(name) else panic("the order lists only ingredients")
    if food.is_free_given(free, allergen) { free.add(name) }
  }

  free
}

// Neither the food nor anything in it, at any depth, has the allergen or lacks information.
pub spec fn is_safe(ingredients: Ingredients, food: Food, allergen: Str) -> Bool {
  is_cleared(food, allergen) and every chain: [Text] {
    if leads_into(ingredients, food, chain) {
      ingredients.get(chain[chain.size - 1]) is some(inner) and is_cleared(inner, allergen)
    }
  }
}

// The food has a label without the allergen, or it has no label but has a recipe.
spec fn is_cleared(food: Food, allergen: Str) -> Bool {
  match food.allergens {
    some(label) => not label.has(allergen)
    none => food.made_of.size > 0
  }
}

// The chain starts in the food's recipe, and each later link is a part of the one before it.
spec fn leads_into(ingredients: Ingredients, food: Food, chain: [Text]) -> Bool {
  chain.size > 0 and food.made_of.has(chain[0]) and every i in 1..chain.size {
    ingredients.get(chain[i - 1]) is some(sauce) and sauce.made_of.has(chain[i])
  }
}

// Each of these ingredients is cleared, and is made only of others among them.
spec fn are_all_safe(ingredients: Ingredients, names: Set<Text>, allergen: Str) -> Bool {
  every name in names {
    ingredients.get(name) is some(food)
      and is_cleared(food, allergen)
      and every part, _ in food.made_of { names.has(part) }
  }
}
