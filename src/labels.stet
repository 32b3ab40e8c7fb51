// The sprigs' numbers and the buds, which both pictures show. Each places them by its own rule.
import extra/tui { Color }
import ./art
import ./forest { Sprig }
import ./game { Game }

pub data Label { sprig: Sprig, text: Text, color: Color, is_bud: Bool }

// Hanging sprigs come first, then fallen ones, and then buds. Each gives way to those before it, so
// neither a fall nor a bud pushes a number out of its place.
pub fn in_order(played: Game) -> List<Label> {
  var labels = List<Label>()
  for sprig in played.sprigs().sorted_by(sprig => played.woods.is_gone(sprig.place)) {
    labels.push(Label { sprig, text: "{sprig.leaves}", color: art.leaf, is_bud: false })
  }

  for bud in played.buds() {
    labels.push(Label {
      sprig: bud.sprig,
      text: "{art.bud_glyph(bud)}",
      color: art.bud,
      is_bud: true,
    })
  }

  labels
}
