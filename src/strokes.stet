// A stroke is a passage as it's drawn, with the role that it plays.
import ./evidence { Evidence }
import ./passages { Passage }
import ./repeats { Repeats }
import ./runs { Both }

pub type Role =
  | in_order
  | moved
  | repeated
  | parallel  // Its words are better matched elsewhere, as when both texts say a thing twice.

pub data Stroke { passage: Passage, role: Role }

pub fn Stroke.mirrored(self) -> Stroke { Stroke { passage: @passage.mirrored(), role: @role } }

// Returns a stroke for each passage, hidden or not, in the order of text a.
pub fn assign_roles(evidence: Evidence, repeats: Both<Repeats>) -> List<Stroke> {
  claim every stroke in result {
    evidence.passages.has(stroke.passage)
      or any each in evidence.hidden { each.passage == stroke.passage }
  }

  // If a passage has several roles, the later ones here win.
  var roles = List.filled(evidence.passages.size, Role.parallel)
  for source in repeats.a.sources + repeats.b.sources { roles[source] = :repeated }
  for block in evidence.blocks {
    if block.is_moved { roles[block.source] = :moved }
  }

  for block in evidence.blocks {
    if not block.is_moved { roles[block.source] = :in_order }
  }

  var strokes =
    List.filled_by(roles.size, at => Stroke { passage: evidence.passages[at], role: roles[at] })
  strokes += evidence.hidden.map(each => Stroke { passage: each.passage, role: :parallel })
  strokes.sort_by(stroke => (stroke.passage.runs[0].a, stroke.passage.runs[0].b))
  strokes
}
