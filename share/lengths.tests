expect "{Mm(600)} {Mm.units(6032)} {Mm.units(-5)}" == "600 603.2 -0.5"

// Reads text as a field or a saved row does. A plain `Mm.read` is the one that every Decimal has.
fn typed(text: Str) -> Mm? { from_text<Mm>(text) }
fn from_text<T: FromText>(text: Str) -> T? { T.read(text) }

test "every length reads back as it's written" {
  for tenths in 0..=50_000 { expect typed("{Mm.units(tenths)}") == Mm.units(tenths) }
}

test "a length is never rounded or guessed at" {
  expect typed(each("3.25", "1,200", "12 in", "")) is none
}

test "a length can be typed where the decimal mark is a comma" {
  expect (typed("603,2"), typed("1.200")) == (some(Mm.units(6032)), none)
}

test "with either decimal mark, every length is read as it's meant, or not at all" {
  (mark, grouping) = each((".", ","), (",", "."))
  for whole in 0..=5000 {
    for tenths in 0..10 {
      expect typed("{whole}{mark}{tenths}") == Mm.units(whole * 10 + tenths)
    }

    grouped = typed("{whole / 1000}{grouping}{(whole % 1000).zero_pad(3)}")
    expect grouped is none or grouped == Mm(whole)
  }
}
