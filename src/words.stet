// The names and phrases that more than one screen uses.
import ./breeding { packet_size }
import ./genes { Threat, Variant }
import ./plant { Parents, Plant }

// Each generation has its own initial, so a name says which season a plant grew in.
const names: [Str] = [
  "Ada Abe Agnes Alf Alma Amos Anouk Arlo Asha Aldo Amy Angus Astrid Axel Ava Aziz",
  "Bea Basil Bess Bram Birdie Boris Bonnie Bruno Bella Bert Brenda Bo Billie Burt Bibi Blaise",
  "Clara Cato Cleo Cyril Cora Clem Celia Chuck Coco Colm Cass Carlos Carmen Cole Cathy Cecil",
  "Dot Dev Daisy Dirk Dora Dante Delia Doug Dinah Diego Dulcie Dan Dawn Dougal Deb Dmitri",
  "Edie Eli Elsa Emil Enid Ezra Esme Earl Eve Edgar Etta Enzo Erin Elmer Effie Ewan",
  "Fern Finn Flora Felix Fay Fritz Freya Frank Fifi Floyd Farah Fergus Fran Fabio Fleur Fred",
  "Greta Gus Gwen Gil Gail Gino Goldie Glen Gina Grant Gert Guy Grace Gavin Gita George",
  "Hazel Hal Hattie Hugo Holly Hank Hana Homer Hilda Hamid Hope Horace Heidi Huw Hester Hiro",
  "Ivy Ian Ida Igor Iris Ivan Ines Isaac Isla Idris Irma Ike Ingrid Ivor Imani Ira",
]

// `generation` counts from 0, and `at` is a position in its row.
pub fn plant_name(generation: Size, at: Size) -> Text {
  names[generation].words().get(at) else panic("a row has more plants than names")
}

pub fn parentage(generation: Size, plant: Plant) -> Text {
  parents = plant.seed.parents else return "from the library's packet"
  mother = plant_name(generation - 1, parents.mother)
  "child of {mother} and {plant_name(generation - 1, parents.father)}"
}

// A hand cross between two plants of this generation, with the mother first.
pub fn cross_name(generation: Size, cross: Parents) -> Text {
  "{plant_name(generation, cross.mother)} with {plant_name(generation, cross.father)}"
}

pub table weather_name(threat: Threat?) -> Str {
  none           => "a fair year"
  some(:drought) => "a dry year"
  some(:rust)    => "rust blight"
  some(:mildew)  => "mildew blight"
}

// What one copy of a variant gives: points, or shields.
pub fn effect(variant: Variant) -> Text {
  if variant.points() > 0 { "+{variant.points()}" } else { "◆".repeat(variant.shields()) }
}

// A row's total as an average for one plant, such as "6.5".
pub fn average(total: Int) -> Text { (F64(total) / F64(packet_size)).to_fixed(1) }

// A change in a row's total as a change in its average, such as "+0.5".
pub fn change_in_average(change: Int) -> Text {
  "{if change < 0 { "-" } else { "+" }}{average(change.abs())}"
}

pub fn listed(items: [Text]) -> Text {
  if items.size < 2 { return items.join("") }
  "{items[..items.size - 1].join(", ")} and {items[items.size - 1]}"
}

expect change_in_average(-24) == "-1.5" and change_in_average(0) == "+0.0"
expect listed(["Ada"]) == "Ada" and listed(["Ada", "Abe", "Alf"]) == "Ada, Abe and Alf"

test "every plant has a name of its own" {
  expect names.size == 9 and names.all(row => row.words().count() == packet_size)
  expect Set.of(names.flat_map(row => row.words().map(name => "{name}"))).size == 9 * packet_size
}
