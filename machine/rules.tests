import ./helpers { example_rules, standard_instructions }

test "new senses and actions are numbered on from the standard ones, in the order of their lines" {
  rules = example_rules()
  expect ["food_here", "random", "foe_at", "hour", "bite"].map(name => rules.sense_number(name))
    == [0, 8, 9, 10, none]
  expect ["move", "mark", "bite", "hour"].map(name => rules.action_number(name)) == [0, 5, 6, none]
}

test "rules are equal if they only differ in how they're written" {
  (one, other) = each(
    ("", "\n ; nothing\r\n\t\n"),
    ("", "price add 1 ; as ever\nprice act move 20\nprice sense random 5"),
    ("price mul 1\nban div", "ban div\nprice mul 1"),
    ("price mul 1", " price\tmul  0001;ban div"),
    ("", "scale actions 100"),
    ("", "scale senses 109"),
    ("scale senses 200", " scale\tsenses  0200;scale senses 300"),
    (
      "sense a costs 1 takes 0\nact b costs 1 takes 0",
      "act b costs 1 takes 0\nsense a costs 1 takes 0",
    ),
  )

  expect HouseRules.parse(one) == HouseRules.parse(other)
  expect HouseRules.parse("") == standard_rules()
}

test "rules are unequal if they differ in any one way" {
  texts = standard_instructions().flat_map(((name, _)) => ["ban {name}", "price {name} 99"].list())
    + [
      "",
      "price add 98",
      "scale senses 110",
      "scale actions 110",
      "scale thinking 110",
      "sense a costs 1 takes 0",
      "sense a costs 2 takes 0",
      "sense a costs 1 takes 1",
      "sense b costs 1 takes 0",
      "act a costs 1 takes 0",
      "sense a costs 1 takes 0\nsense b costs 1 takes 0",
      "sense b costs 1 takes 0\nsense a costs 1 takes 0",
    ]

  all_rules = texts.map(text => HouseRules.parse(text))
  for i, one in all_rules {
    for j, other in all_rules { expect (one == other) == (i == j) }
  }
}
