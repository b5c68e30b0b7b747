# Notes

## Open questions

There are none.

## Rules that must always hold

1. **The verdict.** A plan passes only if straight edge-to-edge cuts, allowing for the blade's width, free every part at its stated size. Following its numbered steps does that.
2. **Moving forward.** A plan is only sent for a check, checked, signed or given a sheet if it passes, with every part's grain right, while the shop has its blade and lists its sheet.
3. **The shop.** Only an instructor changes the blade or the list of sheets, and a plan's sheet comes from that list. Two sheets are the same if they have the same name, length and width. Stray spaces in a name don't count, so they never put a plan on hold, or cost it a check or a signature.
4. **Vouching.** Nobody checks or signs a plan that they've drawn, and a plan isn't passed to someone whose check or signature it bears.
   - A check comes from a classmate, in their own name, on a plan that's waiting for one.
   - A signature comes from an instructor, in their own name, on a plan that someone else has checked.
   - Everyone who has been a plan's author has drawn it. Everyone who has drawn it by the time that it's copied has drawn the copy too, even once either is redrawn or the original is deleted.
5. **Authors.** Only its author draws, renames or deletes a plan, sends it for a check or takes it back, and only someone else returns it. Only an instructor passes it on to a new author, which never changes its title or its layout.
6. **Changes.** Changing a layout cancels both the check and the signature, and nobody checks or signs a plan that has changed since they saw it. A check and a signature only stand under the title that they were given for, except on a plan that an earlier release retitled, which keeps both.
7. **The handout.** Only an instructor hands out a sheet, and only for a signed plan that isn't their own. That plan is then never changed, passed on or deleted, so it never gets a second sheet. Its author makes a copy to change.
8. **History.** A plan is only returned with a note. Its history says just what was done to it, and by whom, and is never rewritten, even when the plan is passed on.
9. **Names.** Each check, return, signature, handout and line of history keeps the name that its maker had at that moment. Who may do what goes by the account, and never by the name.
10. **The blade warning.** While the shop's blade differs from a handed-out plan's, wider or narrower, the plan's page and its printout warn everyone who can open it. They give both widths, and say to see the instructor before cutting, in place of the advice to go to the saw.
11. **Arrange.** Arranging never changes what's being made. It gives a passing layout of exactly the same parts, or leaves everything as it was.
12. **Two devices.** Settling two devices' edits never gives a part a size that neither device had. If they give it different new sizes, by typing, Turn or Arrange, Save shows both whole sizes and asks which to keep.

### Who may see and do what

| Who | Sees | Does |
|-|-|-|
| A visitor | Nothing but the sign-in form | Signs in, or resets their password |
| A student, on their own plan | All of it, with its history and notes | Draws, copies and deletes it, asks for a check, and takes that request back |
| A student, on a classmate's plan, or one that used to be theirs | The plan, while it waits for a check or bears their own check or return. Of its history, only what they did themselves | Checks it, unless they've drawn it, or returns it with a note |
| An instructor | Every plan, with its history, and everyone's email address | Signs or returns a plan, hands out its sheet, passes a student's plan on, sets up the shop, and invites and disables students |
| An admin | The same as an instructor | The same, and also gives out roles |

## Other rules

### Layouts

- A layout is its sheet, its blade, and each part's name, size, position and grain. A plan's title isn't part of it.
- Every length is in millimetres, to a tenth. It may be typed as 603.2 or 603,2. Thousands can't be grouped, so 1.200 and 1,200 are refused.
- The blade may hang over the edge of a piece, so a part may sit 1 mm from the sheet's edge, or right on it with no trim. Two parts always need the blade's full width between them.
- A sheet's grain runs along its length, left to right on the drawing. Each part says which of its sides must follow it: "Long side", "Short side" or "Either way". A square part is always right.
- A new part starts as "Long side", and one that was saved before parts had a grain is "Either way". Turning or copying a part, or copying a plan, keeps the choice.
- A draft can be saved even if it fails. A layout with no parts doesn't pass.
- Parts that overlap, are too close or run off the sheet are reported first. Parts that lock each other in are reported once those are fixed. Parts that lie the wrong way are marked and named alongside either.

### Limits

- A plan is for one sheet, with up to 26 parts, lettered A to Z. A side is 1 to 5000 mm, and a blade is 0.5 to 15 mm.
- The shop lists 1 to 30 sheets, each with its longer side as its length.
- Someone who has 50 plans that haven't had a sheet can't start, copy or be passed another.
- A plan with 200 lines of history can't be sent for a check again, but a copy of it can.

### The drawing

- In the editor, on the page and on the printout, each cut's number is on its own cut. It covers a part's letter sooner than another number. A phone's numbers are larger, so they may be in other spots.
- The list of parts and the printout give each part's grain in words. The drawing shows it on each part that has room, by an arrow along the side that has to follow the grain. "Either way" has both arrows.
- An arrow is in its part's top left corner. If a cut's number would cover it there, it moves to a clear spot on the part, and shrinks if it has to. On a part with no such spot, it stays in the corner.

### The editor

- Once a second finger is on the drawing, a part that's being dragged goes back to where it was, and nothing moves until every finger has lifted.
- Turn and Copy need a part's name and size, but not its position. Turn leaves the position as it was typed.
- While a plan is checked or signed, a save that changes only its title is refused, and the editor says why. One that changes the layout may change the title too. Before the check, a new title cancels nothing.
- Apart from a part's size, two devices' edits combine field by field. If they come to over 26 parts, the editor keeps them all, and gives no verdict and saves nothing until some are removed.
- Unsaved edits to a part, from a release in which its size wasn't one field, are only listed, to type again.

### Arranging

- Arrange lays out all the parts on the chosen sheet, for the shop's blade, by moving and turning them. Positions may be blank or wrong. If a size is missing or invalid, it names that part and moves nothing.
- It says that the parts can't fit only when no layout exists, and otherwise that it couldn't find one. It names any part that can't fit even alone.
- The plain strips that it has to match lay each part with its grain right, and an "Either way" part with its long side along the sheet. The widest goes first, and the longest among equals, at the end of the first strip that has room, or else in a new strip below.
- A layout that already passes stays as it is, unless Arrange finds a better one.
- It answers within a second, and pressing it again changes nothing.
- It saves nothing. Until the next edit, "Undo" puts back what was there before the parts moved. An edit is any change to the title, the sheet or a part, including one that's saved on another device. But Undo may outlast another device's save that changed only parts which Arrange had moved, and Save then still stops and asks. A reload also ends Undo, but a new blade or a press that moves nothing doesn't.

### Signing off

- Changing a layout also takes it out of the queue for a check. Changing it back restores nothing.
- If a plan's title or layout changes while a reviewer has it open, they have to say that they've looked it over again before they can check it, sign it or hand out its sheet. Opening it afresh counts as a new look.
- The first classmate to check or return a plan settles it. Each queue lists the plan that has gone longest without a change first.
- While a plan that someone else has drawn is waiting, its author's page says that it needs a classmate who hasn't drawn it.
- An instructor may return a plan at any time from its request for a check until its sheet is handed out. That cancels its check and signature. It may be sent again unchanged.
- An instructor may draw plans too, which need a student's check and another instructor's signature and handout.
- A copy is a new draft, with no check, signature or history. One that was made before copies kept their original's authors counts as drawn only by its own.
- Deleting a plan deletes its history, including any note that it was returned with.

### Plans on hold

- A plan that's on hold keeps its check and signature, and can still be saved, copied, taken back, returned and deleted. One that has had its sheet is never on hold, and gets no warning of a removed sheet.
- A plan that's on hold for a new blade goes on if the old width is put back. Saving it takes the new blade, which is a change of layout, even if only the title was typed. A save is refused if the editor hadn't yet shown that blade.
- A plan, and any copy of it, keeps a sheet that's taken off the list, and is on hold until its author chooses another or the sheet is added again. Its page and the editor name the sheet, and the page gives both reasons if the blade differs too.
- Choosing a different sheet is a change of layout, and choosing the same one again isn't.
- A space in a sheet's name is stray if it's at either end or follows another, even in a name that's already saved. A tab or a no-break space is a space too. Capitals count.
- On a plan that's on hold or has the blade warning, the "Passes" banner is plain, and says that it's for the plan's own blade and sheet. The editor judges by the shop's blade, so its banner is only plain while the plan stays on a removed sheet.

### Passing a plan on

- An instructor may pass a student's plan to another student at any stage until its sheet is handed out, even if it's on hold, its history is full or its author is disabled. Whether it's a student's plan goes by its author's role now.
- The new author can do all that an author can, and sees its whole history, with the notes. A note that it was returned with stays in front of them until they ask for a check.
- It keeps its stage, its check, its signature and its blade. It also keeps its place in a queue, so the time that's shown for its last change stays as it was.
- Its history gets one line, with the names that the instructor and both students had then.
- It can't go to its present author, an instructor, a disabled student or one who hasn't accepted their invitation, and the page doesn't list those. It can go back to a former author, or to the student who returned it. It can go to its checker or signer once it has been returned.
- It isn't passed if it has changed since the instructor saw it. Every refusal says why, and changes nothing.
- Students who share a name are listed with their email addresses.

### People

- A disabled student's plans stay in the queues, until someone returns each one.
- Students keep the name that they were invited by. An instructor can change their own. A plan's author and the lists of people show current names, but the class list's checker and signer are the names on the plan.
- A stamp or a line that was saved with no name keeps the one that it showed when the server was upgraded.
