// What the library makes of the packet that comes back.
import ./breeding { packet_size }
import ./genes { Threat, Trait, all_variants }
import ./season { Season }
import ./terms

// A healthy strain has this many variants, and this many seeds with a shield from each threat.
pub const min_variety = 20
pub const min_shielded = 4

// How many points better than a borrowed plant the average plant has to be, over all three traits.
pub const prized_gain = 8
pub const heirloom_gain = 14

pub type Verdict = refused | accepted | prized | heirloom

pub fn variety(season: Season) -> Size {
  claim result == terms.variants_in(season.plants)

  prove every number in 0..36 {
    Int(all_variants[number].gene) == number / 4 and all_variants[number].rank == number % 4
  }

  all_variants.count(variant => season.has(variant))
}

pub fn shielded_seeds(season: Season, threat: Threat) -> Size {
  claim result == terms.shielded_in(season.plants, threat)

  season.plants.count(plant => plant.seed.genome.shields(threat) > 0)
}

// Traits are compared as totals over the whole row, which are exact where averages aren't.
pub fn total_score(season: Season, wanted: Trait) -> Int {
  claim result == terms.points_in(season.plants, wanted)

  season.plants.sum(plant => plant.seed.genome.score(wanted))
}

pub fn total_gain(borrowed: Season, returned: Season) -> Int {
  claim result == terms.gain(borrowed.plants, returned.plants)

  Trait.all.sum(wanted => total_score(returned, wanted) - total_score(borrowed, wanted))
}

pub fn is_healthy(packet: Season) -> Bool {
  claim result == terms.is_healthy(packet.plants)

  variety(packet) >= min_variety
    and Threat.all.all(threat => shielded_seeds(packet, threat) >= min_shielded)
}

pub fn judge(borrowed: Season, returned: Season) -> Verdict {
  // No improvement makes up for an unhealthy strain, and a healthy one is never turned away.
  claim (result is :refused) == not terms.is_healthy(returned.plants)

  // A healthy strain is prized at a gain of 8 points for each of its 16 seeds, and an heirloom
  // at 14.
  claim if result is not :refused {
    (result is :prized | :heirloom) == (terms.gain(borrowed.plants, returned.plants) >= 8 * 16)
      and (result is :heirloom) == (terms.gain(borrowed.plants, returned.plants) >= 14 * 16)
  }

  if not is_healthy(returned) { return :refused }
  gain = total_gain(borrowed, returned)
  if gain >= heirloom_gain * packet_size { return :heirloom }
  if gain >= prized_gain * packet_size { :prized } else { :accepted }
}
