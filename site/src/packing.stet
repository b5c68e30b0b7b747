// Looks for places for a list of parts. Nothing here is proved, so arranging.stet checks the answer.
import ../../share/geometry { Rect }
import ../../share/lengths { Mm }

// The size of a part as it lies, or of the room for some parts.
pub data Block { length: Mm, width: Mm }

// The one or two ways that a part may lie. If there are two, the lengthwise one is last.
pub type Ways = List<Block>

pub fn Block.fits_in(self, room: Block) -> Bool { @length <= room.length and @width <= room.width }

fn Block.at(self, left: Mm, top: Mm) -> Rect {
  Rect { left, top, right: left + @length, bottom: top + @width }
}

// How far some parts reach from the sheet's top edge, and then from its left. Less is better.
pub fn reach(places: [Rect]) -> (Mm, Mm) {
  (places.map(place => place.bottom).max() else 0, places.map(place => place.right).max() else 0)
}

// Returns each part's place on the sheet. Each of the parts' ways has to fit the sheet.
pub fn pack(parts: [Ways], sheet: Block, blade: Mm) -> List<Rect>? {
  strips = in_strips(parts.map(lengthwise), sheet.length, blade)
  if reach(strips).0 <= sheet.width { strips } else { none }
}

fn lengthwise(ways: Ways) -> Block { ways[ways.size - 1] }

// Puts each part, widest first, at the end of the first strip that has room, or else in a new
// strip. The strips may run off the bottom of the sheet.
fn in_strips(parts: [Block], length: Mm, blade: Mm) -> List<Rect> {
  var places = parts.map(part => part.at(0, 0)), strip_ends = List<Rect>(), next_top: Mm = 0
  for position in positions(parts.size).sorted_by(it => (-parts[it].width, -parts[it].length)) {
    part = parts[position]
    if strip_ends.find_where(last => last.right + blade + part.length <= length) is some(strip) {
      places[position] = part.at(strip_ends[strip].right + blade, strip_ends[strip].top)
      strip_ends[strip] = places[position]
    } else {
      places[position] = part.at(0, next_top)
      strip_ends.push(places[position])
      next_top += part.width + blade
    }
  }

  places
}

fn positions(count: Size) -> List<Int> { List.filled_by(count, position => Int(position)) }
