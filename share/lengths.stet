// Lengths are exact tenths of a millimetre, so no rounding ever decides whether the blade fits.
pub type Mm = Decimal(1)

// A whole length has no ".0", as on a drawing.
pub Mm is Shown {
  fn text(self) -> Text {
    sign = if self < 0 { "-" } else { "" }
    (whole, tenths) = ((@units / 10).abs(), (@units % 10).abs())
    if tenths == 0 { "{sign}{whole}" } else { "{sign}{whole}.{tenths}" }
  }
}

pub Mm is FromText {
  misfit = "must be in mm, such as 600 or 603.2"

  // The decimal mark may be a point or a comma. So 1.200 could be 1200 or 1.2, and is refused.
  fn read(text: Str) -> Mm? {
    pointed = text.replace(",", ".")
    if pointed.cut('.').1?.size == 3 { return none }
    Mm.units((try Tenths.read(pointed)).units)
  }
}

// This reads text as any Decimal does, which Mm's own `read` can't ask of itself.
type Tenths = Decimal(1)

// A form shows the message that follows each `where`. No sheet is sold as long as five metres.
pub type Extent = Mm where 1 <= it <= 5000, "Enter 1 to 5000 mm."
pub type Offset = Mm where 0 <= it <= 5000, "Enter 0 to 5000 mm."
pub type BladeWidth = Mm where 0.5 <= it <= 15, "Enter 0.5 to 15 mm."
