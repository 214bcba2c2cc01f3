// The steps from a recipe to what's in it, one sauce at a time.
part of pantry

spec fn are_worked_out(ingredients: Ingredients, per_unit: Map<Text, Contents>) -> Bool {
  every name, contents in per_unit {
    ingredients.get(name) is some(food) and are_contents_of(ingredients, food.made_of, contents)
  }
}

// A recipe that lists this part has this ingredient in it.
spec fn brings(ingredients: Ingredients, part: Str, name: Str) -> Bool {
  part == name or (ingredients.get(part) is some(sauce) and is_in(ingredients, sauce.made_of, name))
}

proof fn is_in_through_a_part(ingredients: Ingredients, recipe: Recipe, name: Text) {
  claim is_in(ingredients, recipe, name)
    == any part, _ in recipe { brings(ingredients, part, name) }

  prove every chain: Chain {
    if leads_to(ingredients, recipe, chain.links, name) {
      brings(ingredients, chain.links[0], name)
    }
  } by {
    if chain.links.size > 1 and ingredients.get(chain.links[0]) is some(sauce) {
      chain_shows(ingredients, sauce.made_of, Chain { links: chain.links[1..] }, name)
    }
  }

  prove every part, _ in recipe {
    if brings(ingredients, part, name) { is_in(ingredients, recipe, name) }
  } by {
    if part == name {
      chain_shows(ingredients, recipe, Chain { links: [part] }, name)
    } else if ingredients.get(part) is some(sauce) {
      prove every chain: Chain {
        if leads_to(ingredients, sauce.made_of, chain.links, name) {
          is_in(ingredients, recipe, name)
        }
      } by {
        chain_shows(ingredients, recipe, Chain { links: [part] + chain.links }, name)
      }
    }
  }
}

proof fn chain_shows(ingredients: Ingredients, recipe: Recipe, chain: Chain, name: Text) {
  require leads_to(ingredients, recipe, chain.links, name)
  claim is_in(ingredients, recipe, name)
}

// The amounts are right for every depth from this one on.
spec fn are_added_up(ingredients: Ingredients, per_unit: Map<Text, Contents>, depth: Int) -> Bool {
  every name, contents in per_unit {
    ingredients.get(name) is some(food) and every deeper in depth..=deepest(ingredients) {
      has_amounts(ingredients, food.made_of, contents, deeper)
    }
  }
}

spec fn has_amounts_of(
  ingredients: Ingredients,
  parts: [MapEntry<Text, Amount>],
  contents: Contents,
  depth: Int,
) -> Bool {
  fits(contents, 6 * depth) and every name: Text {
    units_of(contents, name, 6 * depth)
      == parts.sum(part => part.value.units * share_in(ingredients, part.key, name, depth - 1))
  }
}

// Counted in these units, `after` is `before` with this much more of a part and of what's inside
// it.
spec fn adds_part(
  before: Contents,
  after: Contents,
  part: Str,
  amount: Amount,
  inside: Contents,
  places: Int,
) -> Bool {
  if places >= 6 and fits(before, places) and fits(inside, places - 6) {
    fits(after, places) and every name: Text {
      units_of(after, name, places)
        == units_of(before, name, places) + amount.units * (
          (if name == part { pow10(places - 6) } else { 0 }) + units_of(inside, name, places - 6)
        )
    }
  } else {
    true
  }
}

proof fn one_more_part(
  ingredients: Ingredients,
  parts: [MapEntry<Text, Amount>],
  at: Int,
  inside: Contents,
  before: Contents,
  after: Contents,
  depth: Int,
) {
  require 0 <= at < parts.size, depth >= 1
  require ingredients.get(parts[at].key) is some(sauce)
    and has_amounts(ingredients, sauce.made_of, inside, depth - 1)
  require has_amounts_of(ingredients, parts[..at], before, depth)
  require adds_part(before, after, parts[at].key, parts[at].value, inside, 6 * depth)
  claim has_amounts_of(ingredients, parts[..at + 1], after, depth)
}
