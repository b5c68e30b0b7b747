expect "{Mm(600)} {Mm.units(6032)} {Mm.units(-5)}" == "600 603.2 -0.5"

test "a length reads back as it's written" (length: Offset) { expect Mm.read("{length}") == length }

test "a length is never rounded or guessed at" {
  expect Mm.read(each("3.25", "1,200", "12 in", "")) is none
}
