// The blade and the sheets that plans are drawn for. Only an instructor sets them, since any layout
// would pass with a thin enough blade on a large enough sheet.
import calls { Edit }
import server/backend { Staff, Tx, User }
import ../share/layouts { Label, Layout, Sheet }
import ../share/lengths { BladeWidth, Extent }
import ./saved_plan { Plan }
import ./state { State }

// The sheets are a list to pick from, and every change to the store copies them.
const max_sheets = 30

pub data Setup { blade: BladeWidth, sheets: List<Sheet> }

export query setup(_: User, db: State) -> Setup {
  Setup { blade: db.shop.blade, sheets: db.shop.sheets }
}

export mutation set_blade(_: Staff, edit db: State, blade: Edit<BladeWidth>) -> BladeWidth {
  db.shop.blade = blade.over(db.shop.blade)
  db.shop.blade
}

export mutation add_sheet(
  _: Staff,
  edit db: State,
  edit tx: Tx,
  name: Label,
  length: Extent,
  width: Extent,
) {
  if db.shop.sheets.size >= max_sheets {
    fail calls.invalid("The shop can list up to {max_sheets} sheets. Remove one first.")
  }

  if width > length {
    fail calls.invalid("Enter the longer side as the length.", field: "length")
  }

  db.shop.sheets.push(Sheet { id: tx.new_id(), name, length, width })
}

// Each plan has its own copy of its sheet, so this changes no layout. It puts those plans on hold.
export mutation remove_sheet(_: Staff, edit db: State, id: Text) {
  db.shop.sheets.retain(sheet => sheet.id != id)
  if db.shop.sheets.is_empty() {
    fail calls.invalid("Students need a sheet to draw on. Add another first.")
  }
}

pub fn stocked_sheet(db: State, id: Str) -> Sheet {
  db.shop.sheets.first_where(sheet => sheet.id == id)
    else fail calls.invalid("The shop no longer has that sheet. Choose another.")
}

// A plan's cuts are only right for the blade and the sheet that it was drawn for. It's held, and
// not cancelled, so that an instructor's slip in changing those costs nobody their signature.
pub fn reason_to_hold(db: State, plan: Plan) -> Text? {
  Layout { sheet, blade, .. } = plan.layout
  is_listed = sheet.is_listed_in(db.shop.sheets)
  if (is_listed and blade == db.shop.blade) or plan.status() is :issued { return none }

  new_blade = "This plan allows for a {blade} mm blade, but the shop's is now {db.shop.blade} mm."
  if is_listed {
    return "{new_blade} It's on hold until its author edits and saves it."
  }

  no_sheet = "The shop no longer lists this plan's sheet, {sheet.description()} mm. It's on hold until its author chooses another sheet."
  if blade == db.shop.blade { no_sheet } else { "{new_blade} {no_sheet}" }
}

// It's too late to hold a plan that has had its sheet, so its page warns of this blade instead.
pub fn blade_since_handout(db: State, plan: Plan) -> BladeWidth? {
  if plan.status() is :issued and plan.layout.blade != db.shop.blade { db.shop.blade } else { none }
}
