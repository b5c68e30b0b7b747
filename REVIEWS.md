# Reviews

## 2027-01-09, at 2824272

Two small bugs, both on the page. Neither loses saved work or lets a bad plan through.

### Bugs

1. **One cut's number can hide another's, on the page and the printout.**
   - Input: on the full sheet, with the 3.2 mm blade, add eight "Long side" parts of 300 × 40. Press Arrange, and save. Four parts of 300 × 20 do the same.
   - Right answer: all nine numbers can be read, since SPEC.md has the app number its cuts. Cut 1 is 2440 mm long, so there's room for its number.
   - Seen: 5 is drawn over 1, so the drawing reads 2 to 9. It seems to start with a crosscut, though the first step is a rip. The written steps are right. A number was also hidden on 3 of 84 generated sheets.
2. **Arrange's Undo outlasts a save on another device, if that changed only a part that Arrange had moved.**
   - Input: a plan has A of 800 × 300 and B of 600 × 300, both at 0, 0, and is open in the editor on two devices. Press Arrange on the first, which puts B at 803.2 from the left. On the second, type 1500 for that, and save. It's the same if the second removes B.
   - Right answer: Undo goes. NOTES.md ends it at the next edit, "including one that's saved on another device".
   - Seen: 30 seconds later the first device still offered Undo, with no sign of the other save. Pressing it put B back at 0, on top of A. Save then stopped and asked which to keep, so nothing was overwritten unasked.

### Known gaps, for the owner to decide

NOTES.md or README.md names each of these.

1. **A student can check their own drawing, by way of a copy.** Di draws Stool, and Iva passes it to Cy. Di's check of it is refused. Cy copies it and sends the copy unchanged, and Di's check of that is accepted. It was then signed and given a sheet. The copy's history doesn't name Di as an author, so only the title, "Copy of Stool", hints at it. SPEC.md says that students never check their own plans.
2. **In a class of two students, a passed plan can wait for a check that nobody may give.** Ann's waiting plan is passed to Cy. Ann's queue leaves it out and her check is refused, while Cy's page says "Any classmate can now check it." The only way on is the copy above, so closing that gap would leave them none.
3. **With over eight parts, Arrange often gives up on a nearly full sheet.** It did so for 14 of 20 lists of 9 to 14 parts, each made by dividing up a sheet with 10 mm gaps. It rightly said that there may be a layout, but a student might ask for a second sheet. These nine pass, with the grain along the first figure: 1360 × 310 at 0, 0; 1360 × 330 at 0, 320; 450 × 650 at 1370, 0; 600 × 650 at 1830, 0; 820 × 190 at 0, 660; 1600 × 190 at 830, 660; 530 × 350 at 0, 860; and 940 × 350 at both 540, 860 and 1490, 860.
4. **A cut's number can still cover an arrow on a crowded part.** It did on 7 of 84 generated sheets. The list of parts still gives the grain.

### Tried, and found sound

All of this was on the built server, with the page in Chromium.

- 120 generated layouts of up to 26 parts. The page's verdict and the server's agreed with a separate checker, and following the written steps left every part at its size.
- Arrange on 90 lists of parts. The 50 with up to eight matched a separate full search, and every layout that it gave could be sawn.
- Calls by a visitor and by a classmate who may not see the plan. Invitations sent again or withdrawn by the wrong person, and two admins demoting each other at once.
- Two checks, two passes and a withdrawal at once, 30 times. Just one was accepted each time.
- A kill and a restart, a new ADMIN_EMAIL, and a page left open through a 50-second outage, which then warned of a new blade.
- Double clicks, and a plan that changes under the dialogs for a handout or a delete, or under a half-typed note. Retyping the name in the dialog for a pass, and unsaved edits to a plan that's passed on and back.
- Odd lengths, blank and odd titles, the largest part ids, sheets from 1 × 1 to 5000 × 5000, a phone's width and the print style. Copy took 0.35 s among 25 parts, four of them locked.

Data from earlier releases wasn't tried.

## 2027-01-09, a second look, at ac5d3a9

Three bugs, all on the page. None lets through a plan that can't be sawn. The code is as it was for the review above, so its findings still stand.

### Bugs

1. **A reviewer isn't asked to look again if the plan changes while their page is still loading.**
   - Input: Ann's Stool has one part of 800 × 300, and is waiting. Bo opens its address with an empty cache, on a connection of 50 KB/s and 400 ms. The whole plan is shown, with its buttons greyed out. A second later, Ann saves it as 900 × 300 and asks for a check again.
   - Right answer: "This plan has changed since you opened it", in place of the button. Rule 9 in NOTES.md is that nobody checks or signs a plan that has changed since they saw it. Bo does get that warning if the change comes after the page has loaded.
   - Seen: after showing 800 × 300 for 4.6 seconds, the page changed to 900 × 300 with no warning, and Bo's check was accepted. So was Iva's signature, when the plan was changed and checked again while her page loaded. The window is short, and was 1.4 seconds at 200 KB/s and 150 ms. A script made Ann's calls.
2. **Settling two devices' edits after a turn saves a part at a size that neither had.**
   - Input: a plan has an "Either way" part of 800 × 300, and is open in the editor on two devices. On the first, press Turn, which gives 300 × 800. On the second, make its length 900, and save. On the first, press Save, "Use theirs" and Save.
   - Right answer: 900 × 300, which is theirs, or that size turned. Turning a part doesn't change what's being made, and nobody asked for the 300 mm side to change.
   - Seen: it asked only about the length, and saved 900 × 800, which passes. "Keep mine" does the same if it's the other device that turned the part. So does a turn by Arrange, where 300 × 800 and 300 × 900 were saved as 800 × 900. The fields and the drawing do show the wrong size before the second Save, but nothing points it out.
3. **Two fingers on the editor's drawing throw a part across the sheet.**
   - Input: on a touch screen 390 pixels wide, edit a plan with A of 800 × 300 at 0, 0 and B of 600 × 300 at 1500, 800. Put a finger on A, and then a second on B, as if to zoom. Move the first five pixels to the left, and keep the second still.
   - Right answer: B stays at 1500, 800, since the finger on it never moved.
   - Seen: B jumped to 55, 0, on top of A. With the first finger on bare sheet, B jumped to under that finger, and the layout still passed. Spreading both fingers also moved B, and didn't zoom. Nothing is saved until Save, but there's no Undo for it, and Cancel drops every other unsaved edit too. The touches were Chromium's emulated ones.

### Known gap, for the owner to decide

NOTES.md says that two sheets are the same only with exactly the same name.

1. **A stray space in a sheet's name can cost a signature.** Iva adds "Birch " with a space at the end, as a phone's keyboard may leave, and Ann's plan on it is signed. Iva removes it, and adds "Birch" at the same size. The shop's list reads as it did before, but the plan stays on hold. The only clue is the space in "Birch , 1220 × 1220" on the plan. When Ann chose the new sheet, the editor warned her, and saving cancelled the check and the signature.

### Tried, and found sound

All of this was on the built server, with the page in Chromium.

- Upgrades from four earlier releases (43f759a, 8066ec7, 34c291a and d3ab616), each built and given plans at every stage. Plans, names, histories, sessions and open invitations all lasted, and the plans could be passed on and signed. An editor left open from before grain was told to reload, and overwrote nothing.
- Data that's cut short, has a bit flipped or is in use by another server, and an earlier release started on today's data. Each time the server refused to start, and said why.
- Reset links that are used twice, or after a new password or being disabled. Odd addresses, and restarts with the first admin demoted or disabled. Invitations with the mail relay down and the server killed arrived once both were back, despite a bad address among them.
- 30 students with 50 waiting plans each, all of 26 parts. A workbench of 1,450 plans loaded in 2.8 s. The class list's search and sorting, on a smaller class.
- Arrange on 120 lists of 9 to 26 parts, with four sheets and three blades. It never did worse than separately written plain strips, its 97 layouts could all be sawn, and a second press changed nothing.
- Unsaved edits through a reload, a save elsewhere and a handout. A save while offline, a part removed on one device and changed on another, and dragging with a mouse or one finger.
- A shared browser: Back after signing out, and a classmate signing in over an ended session. A plan that changes while its reviewer is signing in again.
- Printing to PDF, with 56 cuts over six pages, in the light and dark themes, and with long and right-to-left names.

Backups, `stet release`, a proxy with TLS and other browsers weren't tried.
