// How far a plan has got, in the order that it happens.
pub table Status | label: Str {
  draft          | "Draft"
  returned       | "Returned"
  waiting        | "Needs a check"
  checked        | "Needs a signature"
  signed         | "Signed"
  issued         | "Sheet handed out"
}

pub type Note = Text
  where not it.is_blank() and it.char_count() <= 1_000,
    "Say what to change, in up to 1,000 characters."

// A line in a plan's history. `redrawn` has the status that the change cost it, and `passed` has
// the names that both students had then.
pub type Happening =
  | submitted
  | withdrawn
  | checked
  | returned(Note)
  | signed
  | issued
  | redrawn(Status)
  | passed(giver: Text, taker: Text)
