// How a branch bends and when it breaks. A branch is a beam that's fixed at the trunk, and
// distances along it are counted in paces from there.

// A branch's diameter in millimeters.
pub type Thickness = Int where 40 <= it <= 90

// These two are tuned for play. A 60 mm branch just bears 8 kg at eight paces, and sags 1.6 m.
const flexibility = 250
const strength_percent = 30

// The textbook formula for a cantilever with a point load, in exact arithmetic.
pub spec fn deflection(thickness: Thickness, grams: Int, load_at: Int, at: Int) -> Int {
  opaque

  shape = if at <= load_at {
    at * at * (3 * load_at - at)
  } else {
    load_at * load_at * (3 * at - load_at)
  }

  grams * shape * flexibility / (thickness * thickness * thickness * thickness)
}

// How many centimeters the branch sinks at `at`, with a weight at `load_at`.
pub fn sag(thickness: Thickness, grams: Size, load_at: Size, at: Size) -> Int {
  claim result == deflection(thickness, grams, load_at, at)
  claim result >= 0
  claim if grams == 0 or load_at == 0 or at == 0 { result == 0 }

  grams * leverage(load_at, at) * flexibility / stiffness(thickness)
}

// A beam curves as far as its load, and runs straight from there on.
fn leverage(load_at: Size, at: Size) -> Int {
  near = min(load_at, at)
  far = max(load_at, at)
  near * near * (3 * far - near)
}

fn stiffness(thickness: Thickness) -> Int { thickness * thickness * thickness * thickness }

// The most that a branch bears, in grams times paces.
fn strength(thickness: Thickness) -> Int {
  thickness * thickness * thickness * strength_percent / 100
}

pub spec fn is_strong_enough(thickness: Thickness, grams: Int, load_at: Int) -> Bool {
  100 * grams * load_at <= strength_percent * thickness * thickness * thickness
}

pub fn bears(thickness: Thickness, grams: Size, load_at: Size) -> Bool {
  claim result == is_strong_enough(thickness, grams, load_at)

  grams * load_at <= strength(thickness)
}

// How much of the branch's strength a weight uses.
pub fn strain_percent(thickness: Thickness, grams: Size, load_at: Size) -> Int {
  claim (result <= 100) == bears(thickness, grams, load_at)

  (grams * load_at * 100).ceil_div(strength(thickness))
}

pub proof fn more_weight_never_bends_less(
  thickness: Thickness,
  light: Size,
  heavy: Size,
  load_at: Size,
  at: Size,
) {
  require light <= heavy

  claim sag(thickness, light, load_at, at) <= sag(thickness, heavy, load_at, at)
}

pub proof fn farther_out_never_bends_less(
  thickness: Thickness,
  grams: Size,
  near: Size,
  far: Size,
) {
  require near <= far

  claim sag(thickness, grams, near, near) <= sag(thickness, grams, far, far)
}

pub proof fn thinner_never_bends_less(
  thin: Thickness,
  thick: Thickness,
  grams: Size,
  load_at: Size,
  at: Size,
) {
  require thin <= thick

  claim sag(thick, grams, load_at, at) <= sag(thin, grams, load_at, at)

  prove stiffness(thin) <= stiffness(thick)
}

// Neither turning back nor shedding weight can break the branch that she's on.
pub proof fn retreat_is_safe(
  thickness: Thickness,
  light: Size,
  heavy: Size,
  near: Size,
  far: Size,
) {
  require light <= heavy, near <= far

  claim if bears(thickness, heavy, far) { bears(thickness, light, near) }
}
