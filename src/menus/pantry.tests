const allergens: List<Text> = ["milk", "tree nut"]

fn pantry_of(text: Str) -> Pantry { Pantry(json.decode_strict<Ingredients>(text), allergens) }

fn is_free(pantry: Pantry, names: [Text], allergen: Str) -> Bool {
  pantry.is_free_of(Food { made_of: Map.of(names, name => (name, Amount(1))) }, allergen)
}

// The sauces come first, so that nothing depends on the order of the file.
fn sample() -> Pantry {
  pantry_of(`
    {
      "green sauce": {"made_of": {"pesto": 0.5, "cream": 0.5}},
      "pesto": {"made_of": {"basil": 0.75, "pine nuts": 0.25}},
      "gravy": {"allergens": [], "made_of": {"stock": 1}},
      "herb oil": {"made_of": {"basil": 1}},
      "bought dip": {"allergens": ["milk"], "made_of": {"basil": 1}},
      "basil": {"allergens": []},
      "pine nuts": {"allergens": ["tree nut"]},
      "cream": {"allergens": ["milk"]},
      "stock": {}
    }
    `)
}

test "an allergen is carried up through a sauce inside a sauce" {
  expect not is_free(sample(), ["basil", "green sauce"], "tree nut")
  expect is_free(sample(), ["basil", "pesto"], "milk")
  expect is_free(sample(), ["herb oil"], "tree nut")
}

test "a sauce's own label adds to those of its parts" {
  expect not is_free(sample(), ["bought dip"], "milk")
  expect is_free(sample(), ["bought dip"], "tree nut")
}

test "missing information is never safe, even under a clean label" {
  names: List<Text> = each(["stock"], ["basil", "gravy"], [], ["unheard of"])
  expect not is_free(sample(), names, each("milk", "tree nut"))
}

test "an allergen that the labels don't track is never ruled out" {
  expect not is_free(sample(), ["basil"], "sesame")
}

test "a misspelled name or a sauce that contains itself is refused" {
  expect pantry_of(`{"a": {"allergens": ["Milk"]}}`) fails Mistake {
    message: `the ingredient "a" names the allergen "Milk", which isn't declared`,
  }

  expect pantry_of(`{"a": {"made_of": {"b": 1}}}`) fails Mistake {
    message: `the ingredient "a" names the ingredient "b", which isn't declared`,
  }

  expect pantry_of(`{"a": {"made_of": {"a": 1}}}`) fails Mistake {
    message: `the ingredient "a" is made of itself`,
  }

  expect pantry_of(`{"a": {"made_of": {"b": 1}}, "b": {"made_of": {"a": 1}}}`) fails Mistake { .. }
}

test "a second label can't replace the first" {
  expect pantry_of(`{"a": {"allergens": ["milk"]}, "a": {"allergens": []}}`) fails json.Error { .. }
  expect pantry_of(`{"a": {"allergens": ["milk"], "allergens": []}}`) fails json.Error { .. }
}
