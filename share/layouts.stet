// A layout is everything that a check and a signature vouch for.
import unicode
import ./geometry { Rect }
import ./lengths { BladeWidth, Extent, Offset }

// Each part has a letter.
pub const max_parts = 26

pub type Label = Text
  where not it.is_blank() and it.char_count() <= 40, "Enter a name of up to 40 characters."

pub data Sheet { key id: Text, name: Label, length: Extent, width: Extent }

// Which of a part's sides has to follow the sheet's grain, which runs along the sheet's length.
pub table Grain | label: Str {
  long_side     | "Long side"
  short_side    | "Short side"
  either_way    | "Either way"
}

// `length` runs along the sheet, and `x` and `y` are where its top left corner is.
pub data Part {
  key id: Int,
  name: Label,
  length: Extent,
  width: Extent,
  x: Offset,
  y: Offset,
  grain: Grain = :either_way,  // The default is for parts that were saved without one.
}

pub type Parts = List<Part>
  where it.size <= max_parts, "A plan can have up to 26 parts.",
    has_distinct_ids(it), "Each part needs an id of its own."

pub fn has_distinct_ids(parts: [Part]) -> Bool {
  Set.of(parts.map(part => part.id)).size == parts.size
}

pub data Layout { sheet: Sheet, blade: BladeWidth, parts: Parts }

pub fn Sheet.rect(self) -> Rect {
  claim result.left == 0 and result.top == 0 and result.right == @length and result.bottom == @width

  Rect { left: 0, top: 0, right: @length, bottom: @width }
}

// A name is saved as it was typed, but its stray spaces can't be seen, and so don't count.
fn Sheet.name_words(self) -> List<Str> { unicode.words(@name) }

pub fn Sheet.description(self) -> Text { "{@name_words().join(" ")}, {@length} × {@width}" }

// A sheet that's removed from the shop and added again has a new id, and is still the same sheet.
pub fn Sheet.is_same_as(self, other: Sheet) -> Bool {
  @name_words() == other.name_words() and @length == other.length and @width == other.width
}

pub fn Sheet.is_listed_in(self, sheets: [Sheet]) -> Bool { sheets.any(it => @is_same_as(it)) }

// Choosing the same sheet under another id leaves the layout as it is, and so cancels nothing.
pub fn Sheet.after_choosing(self, chosen: Sheet) -> Sheet {
  if @is_same_as(chosen) { self } else { chosen }
}

pub fn Part.rect(self) -> Rect {
  claim result.left == @x and result.right - result.left == @length
  claim result.top == @y and result.bottom - result.top == @width

  Rect { left: @x, top: @y, right: @x + @length, bottom: @y + @width }
}

pub fn Part.turned(self) -> Part { Part { ..self, length: @width, width: @length } }

pub fn Part.is_grain_right(self) -> Bool {
  match @grain {
    :long_side => @length >= @width
    :short_side => @length <= @width
    :either_way => true
  }
}

pub fn Layout.rects(self) -> List<Rect> {
  claim result.size == @parts.size
    and every position, part in @parts { result[position] == part.rect() }

  @parts.map(part => part.rect())
}

// The share of the sheet that ends up as parts, to the nearest percent.
pub fn Layout.percent_used(self) -> Int {
  whole = @sheet.length.units * @sheet.width.units
  used = @parts.sum(part => part.length.units * part.width.units)
  (used * 100 + whole / 2) / whole
}

// The letter of the part at this position in a layout. Merging two devices' edits can leave the
// editor with more rows than letters, and those get numbers.
pub fn letter(position: Int) -> Text {
  if position < max_parts { "{Char(u8(position) + 'A')}" } else { "{position + 1}" }
}

// Gives "A", "A and B" or "A, B and C".
pub fn letters(positions: [Int]) -> Text {
  var names = positions.map(letter)
  last = names.pop() else return ""
  if names.is_empty() { last } else { "{names.join(", ")} and {last}" }
}

pub fn positions_where(parts: [Part], is_wanted: fn(Part) -> Bool) -> List<Int> {
  List
    .filled_by(parts.size, position => Int(position))
    .filter(position => is_wanted(parts[position]))
}
