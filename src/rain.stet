// When it rains, and how the water builds up in her fur.

pub const grams_per_move = 40
pub const most_grams = 800

pub fn falls_on(day: Int) -> Bool { day is 2 | 5 | 8 }

// The grams that one more move adds to the water that she already carries.
pub fn added_water(day: Int, water: Size) -> Size {
  require water <= most_grams

  if falls_on(day) { min(grams_per_move, most_grams - water) } else { 0 }
}
