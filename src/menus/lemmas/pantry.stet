// The steps from a recipe to what's in it, one sauce at a time.
part of pantry

spec fn are_worked_out(ingredients: Ingredients, per_unit: Map<Text, Contents>) -> Bool {
  every name, contents in per_unit {
    ingredients.get(name) is some(food) and are_contents_of(ingredients, food.made_of, contents)
  }
}

// A recipe that lists this part has this ingredient in it.
spec fn brings(ingredients: Ingredients, part: Str, name: Str) -> Bool {
  part == name or (ingredients.get(part) is some(sauce) and is_in(ingredients, sauce.made_of, name))
}

proof fn is_in_through_a_part(ingredients: Ingredients, recipe: Recipe, name: Text) {
  claim is_in(ingredients, recipe, name)
    == any part, _ in recipe { brings(ingredients, part, name) }

  prove every chain: Chain {
    if leads_to(ingredients, recipe, chain.links, name) {
      brings(ingredients, chain.links[0], name)
    }
  } by {
    if chain.links.size > 1 and ingredients.get(chain.links[0]) is some(sauce) {
      chain_shows(ingredients, sauce.made_of, Chain { links: chain.links[1..] }, name)
    }
  }

  prove every part, _ in recipe {
    if brings(ingredients, part, name) { is_in(ingredients, recipe, name) }
  } by {
    if part == name {
      chain_shows(ingredients, recipe, Chain { links: [part] }, name)
    } else if ingredients.get(part) is some(sauce) {
      prove every chain: Chain {
        if leads_to(ingredients, sauce.made_of, chain.links, name) {
          is_in(ingredients, recipe, name)
        }
      } by {
        chain_shows(ingredients, recipe, Chain { links: [part] + chain.links }, name)
      }
    }
  }
}

proof fn chain_shows(ingredients: Ingredients, recipe: Recipe, chain: Chain, name: Text) {
  require leads_to(ingredients, recipe, chain.links, name)
  claim is_in(ingredients, recipe, name)
}
