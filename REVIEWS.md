# Reviews

## 2027-01-09, at 2824272

Two small bugs, both on the page. Neither loses saved work or lets a bad plan through.

### Bugs

1. **One cut's number can hide another's, on the page and the printout.**
   - Input: on the full sheet, with the 3.2 mm blade, add eight "Long side" parts of 300 × 40. Press Arrange, and save. Four parts of 300 × 20 do the same.
   - Right answer: all nine numbers can be read, since SPEC.md has the app number its cuts. Cut 1 is 2440 mm long, so there's room for its number.
   - Seen: 5 is drawn over 1, so the drawing reads 2 to 9. It seems to start with a crosscut, though the first step is a rip. The written steps are right. A number was also hidden on 3 of 84 generated sheets.
2. **Arrange's Undo outlasts a save on another device, if that changed only a part that Arrange had moved.**
   - Input: a plan has A of 800 × 300 and B of 600 × 300, both at 0, 0, and is open in the editor on two devices. Press Arrange on the first, which puts B at 803.2 from the left. On the second, type 1500 for that, and save. It's the same if the second removes B.
   - Right answer: Undo goes. NOTES.md ends it at the next edit, "including one that's saved on another device".
   - Seen: 30 seconds later the first device still offered Undo, with no sign of the other save. Pressing it put B back at 0, on top of A. Save then stopped and asked which to keep, so nothing was overwritten unasked.

### Known gaps, for the owner to decide

NOTES.md or README.md names each of these.

1. **A student can check their own drawing, by way of a copy.** Di draws Stool, and Iva passes it to Cy. Di's check of it is refused. Cy copies it and sends the copy unchanged, and Di's check of that is accepted. It was then signed and given a sheet. The copy's history doesn't name Di as an author, so only the title, "Copy of Stool", hints at it. SPEC.md says that students never check their own plans.
2. **In a class of two students, a passed plan can wait for a check that nobody may give.** Ann's waiting plan is passed to Cy. Ann's queue leaves it out and her check is refused, while Cy's page says "Any classmate can now check it." The only way on is the copy above, so closing that gap would leave them none.
3. **With over eight parts, Arrange often gives up on a nearly full sheet.** It did so for 14 of 20 lists of 9 to 14 parts, each made by dividing up a sheet with 10 mm gaps. It rightly said that there may be a layout, but a student might ask for a second sheet. These nine pass, with the grain along the first figure: 1360 × 310 at 0, 0; 1360 × 330 at 0, 320; 450 × 650 at 1370, 0; 600 × 650 at 1830, 0; 820 × 190 at 0, 660; 1600 × 190 at 830, 660; 530 × 350 at 0, 860; and 940 × 350 at both 540, 860 and 1490, 860.
4. **A cut's number can still cover an arrow on a crowded part.** It did on 7 of 84 generated sheets. The list of parts still gives the grain.

### Tried, and found sound

All of this was on the built server, with the page in Chromium.

- 120 generated layouts of up to 26 parts. The page's verdict and the server's agreed with a separate checker, and following the written steps left every part at its size.
- Arrange on 90 lists of parts. The 50 with up to eight matched a separate full search, and every layout that it gave could be sawn.
- Calls by a visitor and by a classmate who may not see the plan. Invitations sent again or withdrawn by the wrong person, and two admins demoting each other at once.
- Two checks, two passes and a withdrawal at once, 30 times. Just one was accepted each time.
- A kill and a restart, a new ADMIN_EMAIL, and a page left open through a 50-second outage, which then warned of a new blade.
- Double clicks, and a plan that changes under the dialogs for a handout or a delete, or under a half-typed note. Retyping the name in the dialog for a pass, and unsaved edits to a plan that's passed on and back.
- Odd lengths, blank and odd titles, the largest part ids, sheets from 1 × 1 to 5000 × 5000, a phone's width and the print style. Copy took 0.35 s among 25 parts, four of them locked.

Data from earlier releases wasn't tried.
