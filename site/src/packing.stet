// Looks for places for a list of parts. Nothing here is proved, so arranging.stet checks the
// answer.
//
// Any layout that passes is two smaller ones with a cut between them. So the search works out, for
// each group of parts, the smallest blocks that hold it, from those of every two halves of it.
import ../../share/geometry { Direction, Rect }
import ../../share/lengths { Mm }

// Up to this many parts, every layout is considered. Each one more would triple the work.
pub const max_exhaustive = 8

// With more parts, the search keeps only this many blocks for each group, to bound its time.
const max_choices = 24

// The size of a part as it lies, or of the room for some parts.
pub data Block { length: Mm, width: Mm }

// The one or two ways that a part may lie. If there are two, the lengthwise one is last.
pub type Ways = List<Block>

pub fn Block.fits_in(self, room: Block) -> Bool { @length <= room.length and @width <= room.width }

fn Block.at(self, left: Mm, top: Mm) -> Rect {
  Rect { left, top, right: left + @length, bottom: top + @width }
}

// How far some parts reach from the sheet's top edge, and then from its left. Less is better.
pub fn reach(places: [Rect]) -> (Mm, Mm) {
  (places.map(place => place.bottom).max() else 0, places.map(place => place.right).max() else 0)
}

// Returns each part's place on the sheet. Each of the parts' ways has to fit the sheet.
pub fn pack(parts: [Ways], sheet: Block, blade: Mm) -> List<Rect>? {
  blocks = parts.map(lengthwise)
  widest_first = order_by(blocks.map(block => (-block.width, -block.length)))
  if parts.size <= max_exhaustive { return search(parts, widest_first, sheet, blade) }

  // A group is now only a run of neighbors in some order, so it's worth trying a few orders.
  strips = in_strips(blocks, widest_first, sheet.length, blade)
  strip_by_strip = order_by(strips.map(place => (place.top, place.left)))
  longest_first = order_by(blocks.map(block => (-block.length, -block.width)))
  orders = [strip_by_strip, widest_first, longest_first]
  var found = orders.filter_map(order => search(parts, order, sheet, blade))
  if reach(strips).0 <= sheet.width { found.push(strips) }
  found.min_by(places => reach(places))
}

fn lengthwise(ways: Ways) -> Block { ways[ways.size - 1] }

// The parts' positions, sorted by a key for each.
fn order_by(keys: [(Mm, Mm)]) -> List<Int> {
  List.filled_by(keys.size, position => Int(position)).sorted_by(position => keys[position])
}

// Puts each part at the end of the first strip that has room, or else in a new strip. The strips
// may run off the bottom of the sheet.
fn in_strips(parts: [Block], widest_first: [Int], length: Mm, blade: Mm) -> List<Rect> {
  var places = parts.map(part => part.at(0, 0)), strip_ends = List<Rect>(), next_top: Mm = 0
  for position in widest_first {
    part = parts[position]
    if strip_ends.find_where(last => last.right + blade + part.length <= length) is some(strip) {
      places[position] = part.at(strip_ends[strip].right + blade, strip_ends[strip].top)
      strip_ends[strip] = places[position]
    } else {
      places[position] = part.at(0, next_top)
      strip_ends.push(places[position])
      next_top += part.width + blade
    }
  }

  places
}

// ## The search

// Some of the parts, with a bit for each one's turn in the search's `order`.
type Group = u32

// The blocks that hold a group and fit the sheet, without any that has room for another. They go
// from the shortest and widest to the longest and narrowest.
type Choices = List<Block>

type Search {
  order: List<Int>,  // the parts' positions
  sheet: Block,
  blade: Mm,
  choices: Map<Group, Choices> = Map(),
}

fn search(parts: [Ways], order: [Int], sheet: Block, blade: Mm) -> List<Rect>? {
  var state = Search { order, sheet, blade }
  for turn, position in order { state.choices[u32(1) << turn] = parts[position] }
  everything = (u32(1) << order.size) - 1
  state.find_choices(everything)

  narrowest = try state.choices[everything].last()
  var places = List.filled(parts.size, narrowest.at(0, 0))
  state.place(everything, narrowest.at(0, 0), edit places)
  places
}

fn Search.is_exhaustive(self) -> Bool { @order.size <= max_exhaustive }

// Each way to divide a group in two, as the half that has its first part. With many parts, it's
// only divided into an earlier run and a later one.
fn Search.near_halves(self, group: Group) -> List<Group> {
  others = group & (group - 1)
  var halves = List<Group>(), far = others
  while far != 0 {
    halves.push(group - far)
    far = (far - 1) & (if @is_exhaustive() { others } else { far })
  }

  halves
}

fn Search.find_choices(edit self, group: Group) {
  if @choices.has(group) { return }
  var found = Choices()
  for near in @near_halves(group) {
    @find_choices(near)
    @find_choices(group - near)
    (first, second) = (@choices[near], @choices[group - near])
    found = smallest_of(found, side_by_side(first, second, @sheet.length, @blade))
    stacked = turned(side_by_side(turned(first), turned(second), @sheet.width, @blade))
    found = smallest_of(found, stacked)
  }

  @choices[group] = if @is_exhaustive() { found } else { thinned(found) }
}

// An even sample, which includes the shortest and the narrowest.
fn thinned(choices: [Block]) -> Choices {
  if choices.size <= max_choices { return choices }
  List.filled_by(max_choices, i => choices[i * (choices.size - 1) / (max_choices - 1)])
}

// A pair is as wide as the wider of the two, so only a narrower choice for that one can help.
fn side_by_side(left: [Block], right: [Block], max_length: Mm, blade: Mm) -> Choices {
  var pairs = Choices(), i = 0, j = 0
  while left.get(i) is some(a) and right.get(j) is some(b) {
    length = a.length + blade + b.length
    if length > max_length { break }
    pairs.push(Block { length, width: max(a.width, b.width) })
    if a.width >= b.width { i += 1 }
    if b.width >= a.width { j += 1 }
  }

  pairs
}

fn turned(choices: [Block]) -> Choices {
  choices.reversed().map(block => Block { length: block.width, width: block.length })
}

// Merges two lists of choices for the same group.
fn smallest_of(first: [Block], second: [Block]) -> Choices {
  var kept = Choices(), i = 0, j = 0
  while i < first.size or j < second.size {
    is_first = j == second.size or (i < first.size and first[i].is_ahead_of(second[j]))
    next = if is_first { first[i] } else { second[j] }
    if is_first { i += 1 } else { j += 1 }
    if kept.is_empty() or next.width < kept[kept.size - 1].width { kept.push(next) }
  }

  kept
}

fn Block.is_ahead_of(self, other: Block) -> Bool {
  @length < other.length or (@length == other.length and @width <= other.width)
}

// `room` is the size of one of the group's choices. This finds two halves that make that up.
fn Search.place(self, group: Group, room: Rect, edit places: List<Rect>) {
  if group & (group - 1) == 0 {
    places[@order[group.trailing_zeros()]] = room
    return
  }

  for near in @near_halves(group) {
    for direction in Direction.all {
      first = @thinnest(near, room, direction) else continue
      second = @thinnest(group - near, room, direction) else continue
      near_room = first.at(room.left, room.top)
      far_room = match direction {
        :rip => second.at(room.left, near_room.bottom + @blade)
        :crosscut => second.at(near_room.right + @blade, room.top)
      }

      if not room.contains(far_room) { continue }
      @place(near, near_room, edit places)
      @place(group - near, far_room, edit places)
      return
    }
  }

  panic("every choice was made from two halves")
}

// The group's choice that leaves the most of `room` beyond a cut in this direction.
fn Search.thinnest(self, group: Group, room: Rect, direction: Direction) -> Block? {
  whole = Block { length: room.length(), width: room.width() }
  match direction {
    :rip => @choices[group].last_where(block => block.fits_in(whole))
    :crosscut => @choices[group].first_where(block => block.fits_in(whole))
  }
}
