import random
import ./gardeners { careful, keep_best, play }
import ./genes { Genome, Strand }
import ./plant { Seed }

// Sows so many seeds of each kind. A seed has two copies of its strand.
fn packet_of(kinds: [(Int, Strand)]) -> Season {
  var rng = random.new(1)
  seeds = kinds.flat_map(((count, strand)) => {
    List.filled(count, Seed { genome: Genome { from_mother: strand, from_father: strand } })
  })

  expect seeds.size == packet_size
  Season.sow(seeds, none, 0, edit rng)
}

// These three have 20 variants, and only `hardy` has shields. They score 36, 24 and 20 points.
const hardy: Strand = [3, 3, 2, 3, 3, 2, 3, 3, 2]
const soft: Strand = [2, 2, 1, 2, 2, 1, 2, 2, 1]
const plain: Strand = [1, 1, 1, 2, 2, 1, 2, 2, 1]
const healthy_kinds: [(Int, Strand)] = [(4, hardy), (11, soft), (1, plain)]

test "a healthy strain needs 20 variants" {
  expect variety(packet_of(healthy_kinds)) == 20 and is_healthy(packet_of(healthy_kinds))

  narrower = packet_of([(4, hardy), (11, soft), (1, [1, 2, 1, 2, 2, 1, 2, 2, 1])])
  expect variety(narrower) == 19 and not is_healthy(narrower)
}

test "a healthy strain needs four shielded seeds for each threat" {
  var exposed = hardy
  exposed[each(2, 5, 8)] = 1
  packet = packet_of([(3, hardy), (1, exposed), (11, soft), (1, plain)])
  expect variety(packet) == 20 and not is_healthy(packet)
}

test "a healthy strain is prized at a gain of 8 points a plant, and an heirloom at 14" {
  returned = packet_of(healthy_kinds)  // It has 428 points.
  expect judge(packet_of([(16, hardy)]), returned) == :accepted

  // The borrowed packets have 302, 300, 206 and 204 points.
  of_18: Strand = [1, 1, 1, 1, 2, 1, 2, 2, 1]
  of_14: Strand = [1, 1, 1, 1, 1, 1, 1, 2, 1]
  of_12: Strand = [1; 9]
  expect judge(packet_of([(7, plain), (9, of_18)]), returned) == :accepted
  expect judge(packet_of([(6, plain), (10, of_18)]), returned) == :prized
  expect judge(packet_of([(7, of_14), (9, of_12)]), returned) == :prized
  expect judge(packet_of([(6, of_14), (10, of_12)]), returned) == :heirloom
}

// The verdicts in 60 games, leaving out any in which no packet came back.
fn verdicts_when_keeping(count: Int) -> List<Verdict> {
  List
    .filled_by(60, number => play(number, (game, at) => keep_best(game, at, count)))
    .filter(game => game.stage() is :returned)
    .map(game => judge(game.seasons[0], game.current()))
}

test "keeping only the best three plants never makes a healthy strain" {
  verdicts = verdicts_when_keeping(3)
  expect verdicts.size >= 40 and verdicts.all(verdict => verdict is :refused)
}

test "keeping all that the household can spare often does, and improves it too" {
  expect verdicts_when_keeping(16).count(verdict => verdict is :prized | :heirloom) >= 15
}

test "a careful gardener, who sees only what the screen shows, usually earns an honor" {
  games = List.filled_by(60, number => play(number, careful))
  expect games.all(game => game.stage() is :returned)
  expect games.count(game => judge(game.seasons[0], game.current()) is :prized | :heirloom) >= 36
}
