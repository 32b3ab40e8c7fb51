// The boxes that open over the forest. Their keys are handled in keys.stet.
import extra/term_ui as ui
import extra/tui { Style }
import ./game { Game, full_energy, leaf_energy, restless_energy }
import ./joey { Ending, full_health, last_day, most_spare }
import ./moves { climb_energy, step_energy }
import ./rain
import ./shoot { nights_to_grow }

pub type Dialog { title: Text, body: Text, keys: Text }

fn box(title: Str, body: Str, keys: Str) -> Dialog { Dialog { title, body, keys } }

// While it's open, only a handler that `listen` adds inside it gets events.
pub fn Dialog.show(self, listen: fn()) {
  ui.dialog(@title, @title, width: :fixed(70), gap: 1, () => {
    ui.text(@body)
    ui.label(@keys, style: Style { bold: true })
    listen()
  })
}

pub fn help(seed: Int) -> Dialog {
  body = """
    Gather your joey's supper, then sleep, for {last_day} days. It's heavier and hungrier each day, and {full_health} hungry nights lose the game.

    Branches sag as you walk out. Weak wood, a red ~, won't bear you. Leaves add weight, and rain adds {rain.grams_per_move} g a move until you sleep.

    A picked sprig leaves a bud, and grows back in {nights_to_grow} nights. The bud shows as . then o then O. Of the leaves beyond supper, you keep up to {most_spare} spare ones for the next day. You sleep best in your roost.

    ← →       turn, then step ({step_energy} energy)
    ↑ ↓       climb a trunk ({climb_energy} energy up, {step_energy} down)
    w s, 1-6  aim: drop (free), hop, dive, leap, vault, spring
    space     jump to the X
    f         pick the leaves within reach
    e         eat a leaf (+{leaf_energy} energy)
    z         feed the joey, and sleep
    m         see the whole forest
    """
  box("Out on a Limb: forest {seed}", body, "Press any key to play.")
}

pub fn bedtime(played: Game) -> Dialog {
  carried = played.pouch.carried
  needed = played.joey.appetite()
  kept = played.spare_leaves()
  verdict: Text = if carried < needed {
    "It would go hungry, and lose a heart."
  } else if kept == 0 {
    "That's enough."
  } else {
    "That's enough. She'll keep {kept}."
  }

  bed = if played.is_at_roost() {
    "In her roost she'll wake with {full_energy} energy."
  } else {
    "Away from her roost she'll wake with {restless_energy} energy, and not {full_energy}."
  }

  forecast = if rain.falls_on(played.joey.day + 1) { "\nIt will rain tomorrow." } else { "" }
  body = "The joey needs {needed} leaves, and she has {carried}.\n{verdict}\n{bed}{forecast}"
  box("Sleep?", body, "Press y to sleep, or any other key to stay up.")
}

pub fn leaving() -> Dialog {
  box("Quit?", "This game won't be saved.", "Press y to quit, or any other key to play on.")
}

pub fn ending(played: Game, outcome: Ending, seed: Int) -> Dialog {
  (title, story) = match outcome {
    :grown => ("The joey is grown!", "It climbs out of the pouch, and tries a branch of its own.")
    :starved =>
      ("Too many hungry nights", "She carries her joey away, to look for a kinder forest.")
  }

  leaves = played.pouch
  body = """
    {story}

    Leaves picked: {leaves.picked}. She ate {leaves.eaten_by_mother}, and the joey ate {leaves.eaten_by_joey}.
    Left over: {leaves.carried}.
    """
  box(title, body, "r  forest {seed} again     n  the next forest     q  quit")
}
