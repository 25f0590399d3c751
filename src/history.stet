// What changed from one generation to another, for the winter report and the family chart.
import ./genes { Variant, all_variants }
import ./season { Season }

pub fn lost_between(earlier: Season, later: Season) -> List<Variant> {
  claim every variant in result { earlier.has(variant) and not later.has(variant) }
  claim every variant in all_variants {
    if earlier.has(variant) and not later.has(variant) { result.has(variant) }
  }

  all_variants.filter(variant => earlier.has(variant) and not later.has(variant))
}
