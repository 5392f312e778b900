// Made-up product records for the tests.
import random

const shades = ["Ruby", "Coral", "Midnight Plum", "Nude", "Terracotta"]
const countries = ["Norway", "Japan", "Brazil", "New Zealand"]

// Letters that are the same for each seed, and have nothing in common with another seed's.
pub fn prose(seed: Size, size: Size) -> Text {
  var rng = random.new(u64(seed))
  List.filled_by(size, _ => u8(97 + rng.below(26))).utf8_lossy()
}

// About 550 bytes, of which 300 depend on the product and 150 on its label's language.
pub fn record(product: Size, language: Size, variant: Size) -> Text {
  "shade={shades[variant % shades.size]}; ingredients={prose(product, 300)}; "
    + "ships to={countries[variant % countries.size]}; "
    + "label={prose(1000 + 10 * product + language, 150)}; made by Example Cosmetics Ltd"
}

// Different for each of 20 variants.
pub fn shade_and_country(variant: Size) -> Text {
  "; shade={shades[variant % shades.size]}; ships to={countries[variant % countries.size]}"
}
