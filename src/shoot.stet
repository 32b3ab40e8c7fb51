// How a sprig grows back once it has been picked.
import ./forest { Forest, Sprig }

pub const nights_to_grow = 3

pub type Nights = Int where 0 <= it <= nights_to_grow

// A sprig, and the nights to wait before it can be picked. While there are any, it's only a bud.
pub data Shoot { sprig: Sprig, nights: Nights = 0 }

pub fn Shoot.is_bud(self) -> Bool { @nights > 0 }

// Every bud is a night nearer, and whatever was on a broken branch is gone.
pub fn overnight(shoots: [Shoot], woods: Forest) -> List<Shoot> {
  claim result.size == shoots.count(shoot => not woods.is_gone(shoot.sprig.place))
  claim every before in shoots {
    woods.is_gone(before.sprig.place) or result.any(after => is_night_older(before, after))
  }

  claim every after in result {
    not woods.is_gone(after.sprig.place) and shoots.any(before => is_night_older(before, after))
  }

  shoots
    .filter(shoot => not woods.is_gone(shoot.sprig.place))
    .map(shoot => Shoot { ..shoot, nights: if shoot.is_bud() { shoot.nights - 1 } else { 0 } })
}

spec fn is_night_older(before: Shoot, after: Shoot) -> Bool {
  after.sprig == before.sprig and after.nights == max(before.nights - 1, 0)
}
