// How a sprig grows back once it has been picked.
import ./forest { Sprig }

pub const nights_to_grow = 3

pub type Nights = Int where 0 <= it <= nights_to_grow

// A sprig, and the nights to wait before it can be picked. While there are any, it's only a bud.
pub data Shoot { sprig: Sprig, nights: Nights = 0 }

pub fn Shoot.is_bud(self) -> Bool { @nights > 0 }

pub fn Shoot.next_morning(self) -> Shoot {
  Shoot { ..self, nights: if @is_bud() { @nights - 1 } else { 0 } }
}
