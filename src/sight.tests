import ./gardeners { small_row }

test "a hidden gene shows only under its own threat, or under the lens" {
  var lens = Lens()
  lens.examine(1)
  expect Gene.all.filter(gene => not is_known(gene, small_row(none), 0, lens))
    == [:leaves, :roots, :crown]
  expect Gene.all.filter(gene => not is_known(gene, small_row(:rust), 0, lens)) == [:roots, :crown]
  expect Gene.all.all(gene => is_known(gene, small_row(none), 1, lens))
}

test "the lens is good for three different plants" {
  var lens = Lens()
  lens.examine(4)
  expect not lens.can_examine(4) and lens.looks_left() == 2
  lens.examine(5)
  lens.examine(9)
  expect not lens.can_examine(10)
}

test "only the shields that have been seen on spared plants are counted" {
  var season = small_row(:drought), lens = Lens()
  lens.examine(0)
  lens.examine(1)
  season.decide(:eat)
  season.decide(:spare)
  season.decide(:spare)
  expect Threat.all.map(threat => known_shields(threat, season, lens)) == [2, 1, 1]
}
