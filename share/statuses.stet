// How far a plan has got, in the order that it happens.
pub table Status | label: Str {
  draft          | "Draft"
  returned       | "Returned"
  waiting        | "Needs a check"
  checked        | "Needs a signature"
  signed         | "Signed"
  issued         | "Sheet handed out"
}
