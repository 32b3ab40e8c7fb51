// The count of every leaf that she has picked.

pub type Pouch {
  pub readonly picked: Size = 0,
  pub readonly carried: Size = 0,
  pub readonly eaten_by_mother: Size = 0,
  pub readonly eaten_by_joey: Size = 0,
}
  // Leaves eaten and leaves carried always add up to leaves picked.
  claim @eaten_by_mother + @eaten_by_joey + @carried == @picked

pub fn Pouch.new() -> Pouch { Pouch {} }

pub fn Pouch.eaten(self) -> Size {
  claim result + @carried == @picked

  @eaten_by_mother + @eaten_by_joey
}

pub fn Pouch.add(edit self, leaves: Size) {
  @picked += leaves
  @carried += leaves
}

pub fn Pouch.feed_mother(edit self) {
  proved require @carried > 0

  @carried -= 1
  @eaten_by_mother += 1
}

pub fn Pouch.feed_joey(edit self, leaves: Size) {
  proved require leaves <= @carried

  @carried -= leaves
  @eaten_by_joey += leaves
}

test "each leaf is carried until one of them eats it" {
  var pouch = Pouch.new()
  pouch.add(5)
  pouch.feed_mother()
  pouch.feed_joey(3)
  pouch.add(2)
  expect pouch == Pouch { picked: 7, carried: 3, eaten_by_mother: 1, eaten_by_joey: 3 }
}
