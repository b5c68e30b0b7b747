# Notes

## Open questions

The brief is silent on these, so each has an answer for now.

- **Does the class work in millimetres?** Every length is in millimetres, to a tenth. There are no inches.
- **May the blade hang over the edge of a piece?** Yes. A strip of waste that's thinner than the blade is shaved off, so a part may sit 1 mm from the sheet's edge. Two parts always need the blade's full width between them.
- **Are the sheet's factory edges good enough?** Yes. A part may lie right on one, and no trim is required.
- **Who sets the blade's width?** The instructor, since a student could get any layout through with a thin enough blade.
- **Who may join?** Only people whom an instructor invites. Otherwise a student could check their own plan from a second account. One server is one class.
- **Can a layout change once its sheet has been handed out?** No. The plan is then the record of that sheet, and the student makes a copy to change.

## Rules that must always hold

1. A plan passes only if straight edge-to-edge cuts, allowing for the blade's width, free every part at its stated size.
2. Only a plan that passes is sent for a check, checked, signed or given a sheet.
3. Students never check their own plans. A check comes from a classmate, in their own name, on a plan that's waiting for one.
4. Only an instructor signs, in their own name, and only a checked plan that they neither drew nor checked.
5. Changing a layout cancels both the check and the signature.
6. Only an instructor hands out a sheet, and only for a signed plan. That plan is then never changed or deleted, so it never gets a second sheet.
7. Only its author draws, renames or deletes a plan, or sends it for a check.
8. A plan only moves forward while it allows for the blade that's on the shop's saw. Only an instructor changes the blade or the list of sheets.
9. Nobody checks or signs a plan that has changed since they saw it.
10. A plan is only returned with a note. A plan's history is never rewritten.

### Who may see and do what

| Who | Sees | Does |
|-|-|-|
| A visitor | Nothing but the sign-in form | Signs in, or resets their password |
| A student, on their own plan | All of it, with its history and notes | Draws, copies and deletes it, asks for a check, and takes that request back |
| A student, on a classmate's plan | The plan, while it waits for a check or bears their own check or return. Of its history, only what they did themselves | Checks it, or returns it with a note |
| An instructor | Every plan, with its history, and everyone's email address | Signs or returns a plan, hands out its sheet, sets up the shop, and invites and disables students |
| An admin | The same as an instructor | The same, and also gives out roles |
