import ./gardeners { keep_best, play }
import ./verdict { variety }

test "the yearly losses add up to the whole loss, with none counted twice" (number: u16) {
  seasons = play(number, (game, at) => keep_best(game, at, 4)).seasons
  var lost = List<Variant>()
  for at in 1..seasons.size { lost.append(lost_between(seasons[at - 1], seasons[at])) }
  expect Set.of(lost).size == lost.size
  expect lost.size == 36 - variety(seasons[seasons.size - 1])
}
