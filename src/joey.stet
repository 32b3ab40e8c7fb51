// The joey, who is heavier and hungrier every day.

pub const last_day = 10
pub const full_health = 3

// The most leaves that she can keep from it overnight.
pub const most_spare = 5

// The game ends on the morning after the last day.
pub type Day = Int where 1 <= it <= last_day + 1
pub type Ending = grown | starved

pub type Joey { pub readonly day: Day = 1, pub readonly health: Size = full_health }

pub fn Joey.new() -> Joey { Joey {} }

pub fn Joey.grams(self) -> Size { 100 + 300 * @day }

// The leaves that it needs tonight.
pub fn Joey.appetite(self) -> Size { 6 + @day }

// How many of the leaves that she carries to bed she'll still have in the morning.
pub fn Joey.spares(self, carried: Size) -> Size {
  // Keeping leaves never costs it any of its supper.
  claim result == 0 or carried - result >= @appetite()

  if carried < @appetite() { 0 } else { min(carried - @appetite(), most_spare) }
}

pub fn Joey.ending(self) -> Ending? {
  if @health == 0 { :starved } else if @day > last_day { :grown } else { none }
}

pub fn Joey.pass_night(edit self, supper: Size) {
  require @ending() is none
  claim @grams() > (old self).grams()
  claim (@health < old @health) == (supper < (old self).appetite())

  if supper < @appetite() { @health -= 1 }
  @day += 1
}
