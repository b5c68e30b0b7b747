# Cutting Plan Sign-Off

A plywood planner for a carpentry class. A student types in a few rectangular parts, each with the way that its grain has to run, and places them or has the app arrange them. It draws the sheet. It numbers the edge-to-edge cuts that free every part, or marks the parts that can't be separated or lie the wrong way. A classmate checks the plan, and the instructor signs it or returns it with a note, and then hands out the sheet. Until then, they can pass the plan to another student, who carries on with it. NOTES.md has the rules.

**Arrange finds a best layout for up to eight parts,** which is one that reaches least far from the sheet's top edge, and then from its left. With more parts it does at least as well as plain strips, but may miss the best layout, or find none where one exists.

**A plan needs a check from a classmate who hasn't drawn it,** or any plan that it was copied from. In a class of two students, a plan that one has had from the other has no such classmate, and nor has a copy of it. Its author has to start a new plan.

**On a crowded drawing, cuts' numbers can still overlap.** That takes a cut with no spot that's clear of the other numbers, as they lie, such as among several small parts side by side. A number is about 70 mm across on a full sheet, and 130 mm on a phone. The written steps always give every cut, and the page can show them one at a time.

## Starting it

    ADMIN_EMAIL=you@example.com ADMIN_PASSWORD=a-long-password stet run --watch

Open http://127.0.0.1:8081 and sign in. You're an instructor, and the admin.

1. Press "Admin" at the top, and enter the name that you sign with.
2. Under **Shop**, set the blade's width and the sheets. It starts with 3.2 mm and 2440 × 1220.
3. Under **People**, invite your students. `stet run` prints each invitation's link in place of mailing it. A sign-off takes two students and an instructor.

The server also starts with no settings, but nobody can sign in until it has an admin. Admins can demote or disable each other. `stet run --watch` and the tests need Node 22.15 or later, and some tests need Chromium.

## What's proved

`stet prove` shows these for every input.

### The verdict and the steps

- A layout passes only if edge-to-edge cuts of the blade's width free every part, as a piece of its own, at exactly its size. Every part is then on the sheet, and at least a blade's width from the others.
- A layout passes only if the side that each part names runs along the sheet. Every part that lies the wrong way is named, whatever else is wrong.
- Every layout that has parts, has their grain right and can be sawn in that way does pass.
- A layout that fails is given at least one fault, and each is true. No cut can pass between the parts that are shown as locked.
- A student who follows the numbered steps, by each one's mark and the side that the blade runs on, ends up with every part at exactly its size.
  - The steps count from 1, and each is for a piece that's on the bench when its turn comes.
  - Each mark is on its piece, along a part's edge, and the blade touches no part.
  - Each step names just the parts that it frees.

These stop at the numbers. Putting them into words and drawing them is only tested.

### Arrange

- A layout that it gives has the same sheet and blade, and the same parts in the same order, with their names, sizes and grain. They're only moved or turned.
- That layout passes. This is checked on every call, since the search itself isn't proved.
- A layout that already passes is kept, unless the new one reaches less far. Measuring the reach is only tested.
- It names every part that can't fit even alone, and no other.

That it finds a layout at all, or a best one, is only tested. So is reading and filling in the editor's fields.

### Every change to saved data

No call to the server, including one that's added later, can save a change that breaks these rules. They're also checked on every change.

- A plan is only sent for a check, checked, signed or given a sheet if it passes with the shop's blade, and the shop lists its sheet, by name and size. Here and below, stray spaces in a sheet's name don't count.
- No plan is sent, checked, signed or given a sheet with a part's grain the wrong way.
- Nobody checks their own plan. A check is a student's, in their own name, on a plan that's waiting.
- Only an instructor signs, in their own name, and only a checked plan that they neither drew nor checked.
- Only an instructor passes a plan on, and never one that has had its sheet. It keeps its title, layout and stage, with any check and signature.
- Nobody checks or signs a plan that used to be theirs, and a plan isn't passed to someone whose check or signature is on it.
- If a new plan starts with parts, and they're just those of some of its author's plans, it has the former authors of one of those. So they can't check or sign it either.
- A new plan is a draft, and so is one whose layout has changed. That cancels its check, its signature and its place in the queue.
- A plan's title doesn't change while it keeps a check or a signature.
- Every change to a plan raises its revision, a number that tells one version of it from the next.
- Only an instructor hands out a sheet, for someone else's signed plan, which then never changes.
- Only its author draws, renames, sends or deletes a plan. Only an instructor changes the shop, or anyone's name.
- A plan is only started on, or changed to, a sheet that the shop lists. But a new plan, such as a copy, may use the same sheet as another of its author's plans.
- A plan's sheet is never swapped for one of the same name and size, which would cancel its check and signature.
- A plan is only returned with a note, by someone other than its author.
- Each change of stage or author adds a line to the plan's history. Every new line is in the caller's name, and says what they've just done. When a plan is passed on, its line has the names that both students have then.
- No line is changed, or removed without its plan, and a deleted plan leaves none behind.
- Each new check, return, signature, handout and line is saved with the name that its maker has then, and that name never changes. Early releases saved no names, and the ones that are filled in for those never change either.
- Nobody starts or is passed a plan while they're at the limit for unfinished ones, and a plan whose history is full isn't sent again. Which plans count, and that the limits are 50 plans and 200 lines, is only tested.

These are about changes, so they say nothing of what an earlier release saved. Who may be made an instructor is only tested.

### Today's calls

These are about what the server accepts and sends. A call that's added later needs claims of its own for them.

**Who sees what**

- A plan and its history open for just the people that NOTES.md lists, at every stage. Anyone else who tries to open it is answered as if it didn't exist.
- A workbench lists only plans that its owner may open.
- A plan's history only shows a note to its writer, the plan's present author or an instructor. All code, now or later, has to read notes through the one function that checks this.
- A plan and its history give each check, signature, handout and line under the name that was saved for it.

**Who does what**

- Each person is offered just the actions on a plan that NOTES.md gives them.
- A plan is only sent, taken back, checked, returned, signed, passed on or given a sheet if it's still at the revision that the caller says they saw.
- At that revision, sending, checking, signing and handing out succeed exactly when they're offered and the layout passes with the shop's blade on a listed sheet. Sending also needs room in the history.
- Passing on is offered only to instructors, for every student's plan that hasn't had its sheet. It can go to any other student who has accepted their invitation, isn't disabled and has room for it, unless their check or signature is on it. It can go to nobody else.
- A passed plan goes to the student who was chosen, and keeps the time that sets its place in a queue. No other plan changes.
- A copy has just the former authors that its original has then, and a plan that's started from nothing has none.
- A save stores the title, sheet and parts that it replies with, and the blade that the editor says it used. If the layout stays the same, it cancels nothing.

**When the shop changes**

- A plan opens as on hold exactly when it hasn't had its sheet, and the shop lacks its blade or its sheet.
- Whoever opens a handed-out plan is sent the shop's blade exactly when it differs from the plan's.

**What these leave to tests**

- What the page and the printout show, including the warning of a new blade, and the words of a refusal or a hold.
- That a reviewer has to look again if a plan changes while they have it open. Their page follows the change, so the server can't tell which revision they read.
- That a plan is shown with the right title, author and stage, and that nothing is left out of a workbench, a history or the list of students to pass a plan to.
- That its author is told when a plan needs a classmate who hasn't drawn it.
- That the other actions, such as returning or deleting a plan, succeed when they're offered.

The proofs trust Stet's store and its sign-in, and take each account to be a different person. They say nothing of a call that panics, which saves nothing, or of how long a reply takes.

## What's only tested

`stet test --scripts` covers these.

- The steps' words. A test follows them on generated layouts, with sheets of up to 5000 mm, in tenths. They aren't always the fewest cuts possible.
- Reading a length as it's typed or saved. A test tries every one.
- That Arrange finds a best layout for up to eight parts, and only says that parts can't fit when they can't. It's compared with two slow models on tiny sheets, and with generated layouts that are known to pass.
- That it does as well as plain strips, that a second press changes nothing, and Undo. A script times it in Chromium, where 26 parts take about 0.1 s.
- That parts saved with no grain are "Either way", and their plan keeps its signature. A script tries that on an earlier release's data.
- Which spaces in a sheet's name are stray. The proofs leave that to Stet's `unicode.words`, and a test draws names with any spacing. A script tries a plan that an earlier release held for one.
- That a plan from an earlier release can be passed on, with its history, and that a copy from then stays as it was. Scripts try those.
- That every part with any other fault is named, and the words that say why.
- That a save's reply is what was typed, and that a stale screen can't overwrite it.
- That a classmate can't learn a hidden plan's title, a note or an email address from any other reply.
- That nobody joins without an invitation, that only instructors see the class list, what they and admins may do to accounts, and the limits on the shop's list.
- That the class list shows the names that were saved with each check and signature, and that the first start fills in those that early releases didn't save. A script tries that on an earlier release's data.
- People acting at once. Every order of up to six changes to a plan or the shop's sheet is compared with a model, though after a pass, orders that leave the model alike are followed only once. Six races on the store are run in up to about 185 orders each. Two more go through the whole server, in only about ten.
- That two devices' edits end with a size that one of them gave the part. A test draws typing, turns, Arrange and reloads for both.
- That a cut's number only overlaps another when all of its cut is taken. A test tries generated layouts, at the usual size and at a phone's.
- Lost replies, crashes and restarts.
- Everything on the page, including the drawing, keeping its arrows clear of the cuts' numbers where there's room, printing, dragging with one finger or several, and merging two devices' edits.

## Reading the code

- share/ is the carpentry, which both the page and the server run. Start at verdicts.stet. freeing.stet defines what it means to free a part, and following.stet what it means to follow the steps.
- src/ is the server. state.stet and plan_rules.stet have the rules, and access.stet says who may see and do what. passing.stet passes a plan on. privacy.stet defines who may see a plan, for the proofs.
- site/ is the page, which starts in site/src/app.stet. Arrange is in arranging.stet, and its search in packing.stet.

The page uses Stet's look, data_table, zoomable, dialog, combobox, toasts, menus, tooltips and icons. It leaves these:

- **data_table's grid,** for the editor's rows. They're a form's fields, so that the drawing follows each keystroke and unsaved work lasts through a reload.
- **zoomable,** in the editor, where a drag moves a part.
- **sortable, tree_view and panes.** The order of parts doesn't matter, cuts are followed as a flat list, and the editor's columns stack on a phone.
- **combobox,** for a shop's few sheets or a part's grain, where a select is enough.
- **undo, and a toast's button,** for Arrange's Undo. It's a single step, which has to last until the next edit and no longer.

## Putting it online
Stet's pages are experimental.

For a hosting service, run `stet release --verify --target x86_64-linux-gnu` and then `stet deploy docker`, which adds a Dockerfile and out/backup. Ship everything in out/, and give it these settings. `stet doc DEPLOY BACKUPS` has the rest.
- HOST=0.0.0.0 serves other machines, and PORT is 8080 by default. HOSTS lists the names that people call it by, separated by commas, such as notes.example.com or a router's nas.lan or nas.fritz.box. The server refuses any other, apart from an address or a local name such as localhost.
- STET_BEHIND_PROXY=https says that a proxy in front of it handles TLS. With no proxy, as on a local network, set it to `none`. Passwords and cookies then travel unencrypted.
- DATA is the folder that it saves in, which has to be on a disk that lasts. After the first start, set DATA_THERE=1, so that it won't start empty if that disk is missing. Back it up with `out/backup --from FOLDER --to NEW_FOLDER`, and never with cp.
- ADMIN_EMAIL and ADMIN_PASSWORD add an admin. Use an address that's yours, since its mail can reset the password. If no admin can sign in, a new address adds another.
- SMTP is the mail relay's HOST:PORT, and SMTP_LOGIN is user:password@HOST if it needs a login. MAIL_FROM is the sender's address, and SITE_URL is where a mail's links lead. Without mail nobody can be invited, so to try the built server on your own machine, set SMTP=log, which prints it.
