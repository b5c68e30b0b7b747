# Cutting Plan Sign-Off

This is a web app in which carpentry students get a cutting plan approved before they're handed a sheet of plywood. A student types in a few rectangular parts, and places them or has the app arrange them. The app draws the sheet and numbers the edge-to-edge cuts that free every part. If there are no such cuts, or a part's grain runs the wrong way, it marks the parts at fault.

A classmate then checks the plan, and an instructor signs it and hands out the sheet. Either of them can return it with a note instead, and until the handout an instructor can pass it to another student. One server is one class, and only people whom an instructor invites can join it. NOTES.md has the rules.

## Starting it

Run this in the project's folder, and open http://127.0.0.1:8080 once it says that it's ready.

    ADMIN_EMAIL=admin@example.com ADMIN_PASSWORD=a-long-password stet run

Those two settings add the first admin, who is an instructor too. Until there's an admin, nobody can sign in. Admins can demote or disable each other. A new server has a 3.2 mm blade and one sheet of 2440 × 1220 mm, which an instructor can change under **Shop**. It saves everything in the folder data/.

While you work on the code, `stet run --watch` serves the page at http://127.0.0.1:8081 and follows your edits. It needs Node 22.15 or later. Set `SMTP=log SITE_URL=http://127.0.0.1:8081` for it too, or an invitation's link opens a blank page.

## An example, from an empty server to a sheet

A sign-off takes two students and an instructor. To play all three, give each a browser profile of their own, or sign out between turns.

1. Sign in as admin@example.com, with the password above. Press **Admin** at the top, enter Iva as your name, and press **Save name**.
2. Under **People**, invite Ann at ann@example.com and Bo at bo@example.com. The server prints each invitation in your terminal, in place of mailing it. Open each one's link, choose a password for that student, such as a-long-password, and press **Set password** and then **Sign in with it**.
3. Sign in as Ann. Press **New plan**, call it Stool, and press **Start drawing**. Press **Add a part** for each of these rows, and leave its grain as "Long side".

   | Part | Name | Length | Width | From left | From top |
   |-|-|-|-|-|-|
   | A | Seat | 800 | 300 | 0 | 0 |
   | B | Leg | 450 | 300 | 803.2 | 0 |
   | C | Leg | 450 | 300 | 1256.4 | 0 |

   The editor says "Passes. 3 parts in 4 cuts, using 17% of the sheet." With B at 803, it would say "A and B are 3 mm apart, and the blade needs 3.2 mm."
4. Press **Save plan**. The plan's page draws these cuts, and lists them in order.

   | Cut | What to do | Where | Frees |
   |-|-|-|-|
   | 1 | Rip 300 mm from the top | Whole sheet, blade below the line | |
   | 2 | Crosscut 800 mm from the left | 2440 × 300 piece, blade right of the line | A |
   | 3 | Crosscut 450 mm from the left | 1636.8 × 300 piece, blade right of the line | B |
   | 4 | Crosscut 450 mm from the left | 1183.6 × 300 piece, blade right of the line | C |

5. Press **Ask for a check**.
6. As Bo, open Stool from the workbench, and press **I've checked this plan**.
7. As Iva, open it from the workbench. Press **Sign this plan**, then **Hand out a sheet**, and then **Hand it out**.

Ann's plan now says "Sheet handed out", and bears Bo's and Iva's names. She can print it and take it to the saw.

## Limits

**Arrange finds a best layout for up to eight parts,** which is one that reaches least far from the sheet's top edge, and then from its left. With more parts it does at least as well as plain strips, but may miss the best layout, or find none where one exists.

**A plan needs a check from a classmate who hasn't drawn it,** or any plan that it was copied from. In a class of two students, a plan that one has had from the other has no such classmate, and nor has a copy of it. Its author has to start a new plan.

**On a crowded drawing, cuts' numbers can still overlap.** That takes a cut with no spot that's clear of the other numbers, as they lie, such as among several small parts side by side. A number is about 70 mm across on a full sheet, and 130 mm on a phone. The written steps always give every cut, and the page can show them one at a time.

**A reviewer isn't asked to look again at a plan that changes while their page is still loading.** That's a second or two on a slow connection. Once it has loaded, they are.

## What's proved

`stet prove` shows these for every input.

**The cuts**

- A layout with parts passes exactly when their grain is right, and edge-to-edge cuts of the blade's width can free each one, as a piece of its own, at exactly its size.
- A layout that fails is given at least one fault, and each fault is true. Every part that lies the wrong way is named.
- A student who follows the numbered steps, by each one's mark and the side that the blade runs on, ends up with every part, and never saws into one.
- Arrange only moves and turns parts, and names just those that can't fit even alone. That its layout passes is checked on every call, since its search isn't proved.

**Saved data.** No call to the server, even one that's added later, can save a change that breaks these. They say nothing of what an earlier release saved.

- A plan is only sent for a check, checked, signed or given a sheet if it passes with the shop's blade, on a sheet that the shop lists.
- A check is a student's, and a signature is an instructor's who didn't check the plan. Each is in the caller's own name, and never that of the plan's author or a former one.
- A new layout makes a plan a draft, which cancels its check and signature. Its title can't change while it keeps them, and its sheet is never swapped for one of the same name and size.
- Only an instructor hands out a sheet, for someone else's signed plan, which then never changes.
- Only its author draws, renames, sends or deletes a plan. Only an instructor changes the shop or anyone's name, or passes a plan on, which keeps its title, layout and stage.
- A plan is only returned with a note. Its history has a true line for each change of stage or author, under the name that the caller had then. No line is ever changed, or removed without its plan.
- Nobody gets another plan while they're at the limit for unfinished ones, and a plan whose history is full isn't sent again.

**Today's calls.** A call that's added later needs claims of its own for these.

- A plan and its history open for just the people that NOTES.md lists, and anyone else is answered as if it didn't exist. A workbench lists only plans that its owner may open. A history only shows a note to its writer, the plan's author or an instructor.
- Each person is offered just the actions that NOTES.md gives them. Sending, checking, signing, handing out and passing on succeed whenever its rules allow them.
- A plan is only sent, taken back, checked, returned, signed, passed on or given a sheet if it's still at the version that the caller says they saw.
- A copy keeps its original's former authors, so they can't check or sign it. A save that leaves the layout alone cancels nothing.
- A plan opens as on hold exactly when it hasn't had its sheet, and the shop lacks its blade or its sheet. Whoever opens a handed-out plan is sent the shop's blade exactly when that differs from the plan's.

The proofs trust Stet's store and its sign-in, and take each account to be a different person. They say nothing of a call that panics, which saves nothing, or of how long a reply takes.

## What's only tested

`stet test --scripts` runs the tests. They need Node 22.15 or later, and some need Chromium.

- **The screens are only tested.** That includes the drawing, the printout, the blade warning, dragging, filling in Arrange's layout and undoing it, settling two devices' edits, and asking a reviewer to look again. One test follows the example above.
- **So are all the words,** of the steps, the faults, the holds and the refusals, and so is reading a length as it's typed. The steps aren't always the fewest possible.
- **Arrange's search is compared with slow models.** That's what shows that it finds a best layout, does as well as plain strips, and only says that parts can't fit when they can't. A script times it, and 26 parts take about 0.1 s.
- **Accounts are tested through the server.** That covers invitations and roles, and that a classmate can't learn a hidden title, a note or an email address from any other reply.
- **Some details of the rules are left to tests.** These are which spaces in a sheet's name are stray, the limits' figures and which plans count, that a save stores what was typed, that a plan is shown with the right title and author, that nothing is left out of a list, and that returning or deleting a plan succeeds when it's offered.
- **People acting at once are compared with a model,** in orders of up to six changes. Other tests run races, lost replies, crashes and restarts, though races through the whole server get only about ten orders each.
- **Data from earlier releases is opened by scripts,** which check that its plans keep their names, grain, stamps and history, and can go on.

## Reading the code

- share/ is the carpentry, which both the page and the server run. Start at verdicts.stet. freeing.stet defines what it means to free a part, and following.stet what it means to follow the steps.
- src/ is the server. To find the check for a rule in NOTES.md, look for the rule's name in `State.rules`, in state.stet. access.stet says who may see and do what, and privacy.stet defines who may see a plan, for the proofs.
- site/ is the page, which starts in site/src/app.stet. The sheet is drawn by drawing.stet. Arrange is in arranging.stet, and its search is in packing.stet.

The page uses Stet's look, data_table, zoomable, dialog, combobox, toasts, menus, tooltips and icons. It leaves these:

- **data_table's grid,** for the editor's rows. They're a form's fields, so that the drawing follows each keystroke and unsaved work lasts through a reload.
- **zoomable,** in the editor, where a drag moves a part.
- **sortable, tree_view and panes.** The order of parts doesn't matter, cuts are followed as a flat list, and the editor's columns stack on a phone.
- **combobox,** for a shop's few sheets or a part's grain, where a select is enough.
- **undo, and a toast's button,** for Arrange's Undo. It's a single step, which has to last until the next edit and no longer.

## Putting it online
Stet's pages are experimental.

For a hosting service, run `stet release --verify --target x86_64-linux-gnu` and then `stet deploy docker`, which adds a Dockerfile and out/backup. Ship everything in out/, and give it these settings. `stet doc DEPLOY BACKUPS` has the rest.
- HOST=0.0.0.0 serves other machines, and PORT is 8080 by default. HOSTS lists the names that people call it by, separated by commas, such as notes.example.com or a router's nas.lan or nas.fritz.box. The server refuses any other, apart from an address or a local name such as localhost.
- STET_BEHIND_PROXY=https says that a proxy in front of it handles TLS. With no proxy, as on a local network, set it to `none`. Passwords and cookies then travel unencrypted.
- DATA is the folder that it saves in, which has to be on a disk that lasts. After the first start, set DATA_THERE=1, so that it won't start empty if that disk is missing. Back it up with `out/backup --from FOLDER --to NEW_FOLDER`, and never with cp.
- ADMIN_EMAIL and ADMIN_PASSWORD add an admin. Use an address that's yours, since its mail can reset the password. If no admin can sign in, a new address adds another.
- SMTP is the mail relay's HOST:PORT, and SMTP_LOGIN is user:password@HOST if it needs a login. MAIL_FROM is the sender's address, and SITE_URL is where a mail's links lead. Without mail nobody can be invited, so to try the built server on your own machine, set SMTP=log, which prints it.
