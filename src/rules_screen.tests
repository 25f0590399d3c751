import ./pages { drawn, squeezed }

// The numbers are written out here, as they are in the claims that hold the library to them.
test "the page of rules gives the terms that the library and the household keep to" {
  rules = squeezed(drawn((edit page) => draw(edit page, 4321)).text())
  expect rules.starts_with("Save Seed or Eat It Packet 4321 ")
  expect rules.contains("lent you 16 beet seeds, and wants a healthy strain back in 8 seasons.")
  expect rules.contains("needs 24 meals a season, and 12 more will keep.")
  expect rules.contains("It puts up with one hungry winter. In a second, it eats the seed.")
  expect rules.contains("It thrives with ◆◆, ails with ◆, and may die with none.")
  expect rules.contains(
    "A healthy strain still has 20 of its 36 variants, and 4 seeds with a shield from each threat."
  )
}

test "the page of rules explains crossing by hand, and has room for every word" {
  rules = squeezed(drawn((edit page) => draw(edit page, 4321)).text())
  expect rules.contains("h lets you make up to 4 crosses by hand.")
    and rules.contains("sets 2 seeds")
  expect rules.contains("Crossing only the best drains variety.")
  for (title, text) in sections { expect rules.contains("{title} {text}") }
}

test "the page of rules names the key for the family chart" {
  expect drawn((edit page) => draw(edit page, 4321)).text().contains("f opens the family chart")
}
