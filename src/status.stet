// The lines of text above and below the picture.
import extra/tui { Color, Run, Style }
import ./app { Notice }
import ./flight { Jump }
import ./forest { Side, Sprig }
import ./game { Game, Refusal, full_energy }
import ./joey { full_health }
import ./moves { Move }
import ./rain
import ./wood

fn plain(text: Str) -> Run { Run { text } }
fn colored(color: Color, text: Str) -> Run { Run { text, style: Style { color, bold: true } } }

pub fn summary(played: Game) -> List<Run> {
  young = played.joey
  hearts = colored(:red, "{"♥".repeat(young.health)}{"·".repeat(full_health - young.health)}")

  // The game ends on the morning after the last day that was played.
  if young.ending() is not none {
    return [plain("Day {young.day - 1}/{joey.last_day}   Joey "), hearts]
  }

  bars = (played.energy * 10).ceil_div(full_energy)
  has_supper = played.pouch.carried >= young.appetite()

  // The gap after "Rain" is narrow, so that the line fits 80 columns even with 100 leaves.
  [
    plain("Day {young.day}/{joey.last_day} "),
    colored(:cyan, if rain.falls_on(young.day) { "Rain" } else { "" }),
    plain("  Energy "),
    colored(if bars > 2 { :green } else { :red }, "{"■".repeat(bars)}{"·".repeat(10 - bars)}"),
    plain(" {"{played.energy}".pad_end(3)}   Leaves "),
    colored(if has_supper { :green } else { :yellow }, "{played.pouch.carried}/{young.appetite()}"),
    plain("   Joey "),
    hearts,
    plain("   Weight {kilograms(played.load().grams)}"),
  ]
}

fn kilograms(grams: Int) -> Text { "{(F64(grams) / 1000.0).to_fixed(1)} kg" }

fn meters(centimeters: Int) -> Text { "{(F64(centimeters) / 100.0).to_fixed(1)} m" }

// The jumps to choose from, and where the previewed move ends.
pub fn aim(played: Game, preview: Move) -> List<Run> {
  var runs = List<Run>()
  for kind in Jump.all {
    style = if kind == played.aim { Style { reverse: true } } else { Style { dim: true } }
    runs.push(Run {
      text: if kind == played.aim {
        " {Int(kind) + 1} {kind.name.pad_end(6)} "
      } else {
        " {Int(kind) + 1} "
      },
      style,
    })
  }

  runs.push(plain(" Costs {preview.energy}, to {destination(played, preview)}"))
  if preview.breaks_a_branch() { runs.push(colored(:red, "  BREAKS WOOD")) }
  runs
}

fn destination(played: Game, preview: Move) -> Text {
  landed = played.load().landed_at(preview.flight.landing)
  height_change = played.woods.position(landed.place, landed).y
    - played.woods.position(played.place, played.load()).y
  surface = match landed.place {
    :floor(_) => "the floor"
    :trunk(_, _) => "a trunk"
    :branch(_, _) => "a branch"
  }

  if height_change.abs() < 5 { return surface }
  "{surface} {meters(height_change.abs())} {if height_change > 0 { "up" } else { "down" }}"
}

// The most pressing thing that the player should know.
pub fn advice(played: Game, notice: Notice?, columns: Size) -> List<Run> {
  if played.warning is some(risky) {
    branches = risky.flight.snapped.size.with_noun("branch", "branches")
    full = "CREAK! That would break {branches} for good. Press y to do it anyway."
    brief = "CREAK! Press y to break {branches}."
    return [colored(:red, if full.size <= columns { full } else { brief })]
  }

  young = played.joey
  news: Text = match notice {
    none => return [plain(footing(played)), prompt(played)]
    some(:refused(reason)) => explanation(reason)
    some(:morning | :hungry_morning) if young.ending() is not none => ""
    some(:morning) => "Morning. The joey weighs {kilograms(young.grams())}, and needs {young.appetite()} leaves by tonight."
    some(:hungry_morning) =>
      "The joey went hungry, and lost a heart. It needs {young.appetite()} leaves by tonight."
    some(:crash) => "CRACK! Any leaves that it had are on the floor until tonight."
  }

  [colored(:yellow, news)]
}

table explanation(reason: Refusal) -> Str {
  :no_footing       => "There's nothing to step onto. Jump, or climb to where a branch starts."
  :no_trunk         => "There's no trunk that way. To let go, aim a drop (1) and press space."
  :too_tired        => "She's too tired for that. Eat a leaf (e), or sleep (z)."
  :no_warning       => "There's nothing to say yes to."
  :nothing_in_reach => "No leaves are within reach."
  :too_heavy        => "Those leaves would break her branch. Step back, or eat (e) to lighten up."
  :pouch_empty      => "She has no leaves to eat."
  :not_hungry       => "She isn't hungry yet."
  :game_over        => "The game is over."
}

fn footing(played: Game) -> Text {
  load = played.load()
  match played.place {
    :floor(_) => "On the forest floor."
    :trunk(tree, level) => {
      height = meters(played.woods.resting_height(played.place))
      var text = if played.is_at_roost() { "In her roost." } else { "On a trunk, {height} up." }
      sides = Side.all.filter(side => played.woods.branch_at(tree, level, side) is not none)
      if not sides.is_empty() {
        text.add(" She can step {sides.map(side => "{side}").join(" or ")}.")
      }

      text
    }
    :branch(id, paces) => {
      thickness = played.woods.branches[id].thickness
      strain = wood.strain_percent(thickness, load.grams, paces)
      sag = played.woods.sag(played.place, load)
      outward = moves.step(played.woods, load, played.woods.branches[id].side)
      noise = if outward is some(next) and next.breaks_a_branch() { " It creaks!" } else { "" }
      "Branch {thickness} mm, sag {sag} cm, strain {strain}%.{noise}"
    }
  }
}

fn leaves_of(sprig: Sprig) -> Text { sprig.leaves.with_noun("leaf", "leaves") }

fn prompt(played: Game) -> Run {
  if played.sprig_in_reach() is some(at) {
    return colored(:green, "  Press f to pick {leaves_of(played.shoots[at].sprig)}.")
  }

  bud = played.bud_in_reach() else return plain("")
  colored(:cyan, "  Bud: {leaves_of(bud.sprig)} in {bud.nights.with_noun("night", "nights")}.")
}
