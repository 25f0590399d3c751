import ./genes { Genome }
import ./plant { Seed }

const middling = Genome { from_mother: [1; 9], from_father: [2; 9] }

fn pixels_of(genome: Genome, wanted: fn(Looks) -> Color?, is_ailing: Bool = false) -> Int {
  looks = looks_of(Plant { seed: Seed { genome }, is_ailing }, :rust)
  color = wanted(looks) else return 0
  List
    .filled_by(columns * 2 * rows, at => pixel(looks, at % columns, at / columns))
    .count(found => found == color)
}

test "a bigger plant has a bigger root" {
  big = Genome { ..middling, from_mother: [1, 1, 1, 3, 3, 1, 1, 1, 1] }
  expect pixels_of(big, looks => looks.root_color) > pixels_of(middling, looks => looks.root_color)
}

test "a blight shows only on a plant that it has hurt" {
  expect pixels_of(middling, looks => looks.spots) == 0
  expect pixels_of(middling, looks => looks.spots, is_ailing: true) > 5
}

test "the picture holds the whole plant" (plant: Plant, threat: Threat?) {
  looks = looks_of(plant, threat)
  for column in 0..columns {
    expect pixel(looks, column, -1) is none and pixel(looks, column, 2 * rows) is none
  }
}
