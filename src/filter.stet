// Which pieces of crest the filter leaves out of the picture.
import ./stroke { piece_height }
import ./water { Crest, spill_height }

// The filter leaves out crests that are under this height.
const filter_height = 4.0

// A crest from one of its points to the next. The filter leaves it out if it `is_clutter`.
pub data Piece { height: F64, is_clutter: Bool }

// The pieces of one side of a wake, from the boat back. The trail is often faint for a stretch, so
// nothing is clutter between a boat and a crest that could spill soup. That has to go for every
// boat, or the filter would pick out the culprit.
pub fn pieces_of(arm: [Crest]) -> List<Piece> {
  claim result.size == arm.size - 1
  claim every age, piece in result {
    piece.is_clutter
      == ((arm[age].height + arm[age + 1].height) / 2.0 < 4.0
        and every older in age + 1..arm.size { not (arm[older].height >= 20.0) })
  }

  // A wave that could spill soup is never cut off from its boat.
  claim every age, crest in arm {
    if crest.height >= 20.0 {
      every piece in result[..age] { not piece.is_clutter }
    }
  }

  spared = arm.find_last_where(crest => crest.height >= spill_height) else 0
  List.filled_by(arm.size - 1, age => {
    height = piece_height(arm[age], arm[age + 1])
    Piece { height, is_clutter: height < filter_height and age >= spared }
  })
}
