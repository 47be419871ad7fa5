# Practice Down to Basics

This is a web app for practicing arithmetic. When a pupil keeps getting a skill wrong, it takes her on a detour to an earlier skill that the first one rests on, and brings her back once she has mended it. It's a web page and its server, both written in Stet.

- **A teacher** builds a class's skills from 14 kinds of problem, or starts from a ready-made set. A live diagram shows where each pupil's trouble begins, and who needs help. The teacher can also set assignments, see who has done them, and put them away without losing that record.
- **A pupil** joins with the class's code and a username, and needs no email. She answers one problem at a time, and is shown the working after a miss. Her home lists her assignments.
- **An admin** invites teachers, and can teach any class.

## Trying it

You need Stet, and Node 22.15 or later. Start the app from this folder:

    ADMIN_EMAIL=you@example.com ADMIN_PASSWORD='choose your own' stet run --watch

It saves its data in data/, and prints any mail that it would send. Once it says "Open http://127.0.0.1:8081", you can take a pupil to her first detour.

1. Open that address, and sign in as `you@example.com` with the password `choose your own`.
2. Type `Room 5` as the name of the class, and press **Create class**. Press **Use the ready-made set**, and then open the **Overview** tab. The class's code is at the top right.
3. Open the same address in a private window, and press **I'm new, and I have a class code**. Enter the code, the name `Ann`, the username `ann` and the password `red fox jumps`, and press **Join my class**.
4. As Ann, choose **Adding fractions**. Answer `997` to three problems, pressing **Check** for each and **Next problem** in between.

Each time, Ann is told "Not quite", with the right answer and the working. After the third she's also told:

> Let's take a detour. A little practice at Adding like fractions should help, and then you'll come back to Adding fractions.

Her next problem is from Adding like fractions, and is headed "0 of 3 in a row to go back up". Three right answers there bring her back.

Her teacher's overview changes without a reload. The diagram has Ann's name in Adding fractions, and a thick line from there down to Adding like fractions. The list beside it, "Where trouble begins", has Ann at Adding fractions, "On a detour".

src/first_detour.tests follows these steps. NOTES.md has the rest of the rules.

## Limits to know about

Accounts:
- A teacher can replace a pupil's forgotten password if all of her classes are theirs, and an admin can replace any pupil's. The new one is temporary, and opens nothing until she has chosen her own. **A teacher could still take that step in her place, and so act as her, or hand her a password that they know.** They could then follow her into a class that she joins later.
- A refusal to replace a pupil's password shows her teacher that she has another class.
- A disabled pupil's password can be replaced, but she still can't sign in.
- Admins can demote or disable each other.
- Inviting an invited admin again makes them a teacher.

Practice:
- 640/80 is right for 64 ÷ 8, and "19 12/1" is right for 19 + 12. So a pupil can master those skills without working anything out.
- After a detour, her new problem can be the one that she missed. That happens most often in a narrow range.
- A lower number for mastery applies only from her next right answer.
- **A repeated answer is only recognized among her latest 200 in the class.** An answer to a problem from before the oldest that's kept is refused as too old, and changes nothing. If she answered it before, that answer still counts.

Screens:
- The keypad ignores the cursor, so it always types and erases at the end.
- On a phone that's held sideways, the problem and Check don't fit together.
- When an assignment is put away, a practice screen that's already open keeps its progress bar until she next answers or reloads.

## What's proved, and what's only tested

Stet proves these things about the server, for every input:
- A saved answer is marked right just when its number is the true answer. It counts once, and its mark never changes.
- A detour goes only to a prerequisite of the skill that she failed, and finishing it takes her back to where she left off.
- An assignment's counts are exactly her answers in its skill, from when she got it until she finished.
- A pupil's work can only be opened by her own account, her teacher or an admin.

Everything on the screen is only tested. So are the teaching decisions, such as which prerequisite a detour goes to, when a skill is mastered, and where her trouble begins.

To check it all, run `stet prove --thorough` and then `stet test --thorough --scripts`. The tests also need Chromium and Python 3, and can take half an hour.

### Where all the proofs stop

The proofs are about what the server saves, and who may open it. The rules about saved work are proved for every call that changes it, including any that's added later.
- **The way to the screen and back is only tested.** Tests check that a pupil's typing reaches the saved answer for the problem that she saw, and that replies pass on what's saved, complete and unchanged. Tests in Chromium check that no message moves or covers the keypad on five sizes of screen, and that generated classes' diagrams can be read and each skill reached. Their touch is emulated.
- **That a valid request is accepted is only tested,** mostly by playing whole lessons and comparing them with plain models.
- The proofs trust Stet's store, sign-in and clock, and say nothing of a call that crashes. Apart from the check on marks, they don't judge what an earlier version saved.

The sections below go through each rule. What follows a rule's name is proved, and the indented line says what isn't. "Checked" means that something isn't proved, but the server refuses any change that breaks it. "Her teacher" includes an admin.

### Answers

- **Answers are marked exactly.** A saved answer is marked right just when its number is the true answer, for every kind of problem. Numbers written like 12, 3/4, 1 1/2 or 0.25 are read exactly, with up to nine digits in each part. A fraction is never taken for a missing top number.
  - Other ways of writing a number are only tested. So is which answers are handed back, such as a copied division.
- **No wrong mark is shown.** A saved mark that disagrees with its number and problem is never read out for a report or a repeat. That's because each is checked as it's read, and a bad one gives an error.
- **Each problem counts once.** An answer is only saved for the problem that she's being asked, and only once. It adds one to that skill's total, and one to its right answers if it's right. Nothing else changes a total, unless the skill is deleted or she leaves the class.
  - It's only tested that a repeat is sent the first mark.
- **A mark never changes, and only she answers.** Only her own account can save an answer, and nothing can edit it. It's only dropped if she leaves the class, or 200 others remain.
  - It's only tested that the oldest is the one that goes.
- **She can't skip a problem.** A problem waits in its skill until she answers it, the skill is deleted, she leaves the class, or it's out of range when she comes back. One that she has answered isn't left waiting when she moves on.
  - It's checked that a deleted skill's problem goes.
- **Her problem comes from her skill.** After she answers or changes skill, her next problem is of that skill's kind, and within its range.
  - It's checked that a skill's kind never changes. It's only tested that a fresh problem differs from the one that she has just answered.

### Detours

- **Runs are counted in a row.** A right answer adds one to her successes and clears her misses, and a wrong one does the opposite. Both start again in a skill that she has just failed or been sent to.
  - When a skill is mastered, mended or in trouble is only tested, and so is where her trouble begins.
- **A detour goes only to a prerequisite.** A detour starts just when she completes a run of misses in a skill that has a prerequisite. It goes to one of those, and keeps her way back.
  - Which one is chosen is only tested.
- **Finishing a detour returns her to where she left off.** A full run of successes takes her back exactly one step, and no other answer ends a detour. Otherwise only her teacher can move her on one, and only back.
  - It's checked that nobody is left on a deleted or unlinked skill. How far back her teacher takes her is only tested.
- **Her teacher is told when she's stuck.** Her summary for the teacher says that she needs help just when some skill is saved as one that she's stuck in. She stays stuck there until a right answer in it completes a run that mends or masters it, the skill is deleted, or she leaves the class.
  - When she becomes stuck is only tested.
- **No skill comes before itself.** Skills that are listed after their prerequisites can't go in a circle, however long.
  - It's checked that they're listed in that order.

### Assignments

- **The counts are exactly her answers.** Her counts start at 0. Each answer counts once toward every unfinished assignment of hers in that skill, even one that's put away. She finishes with the answer that reaches the target. Nothing else changes her counts, and only her teacher can remove them.
  - Her finishing time is only tested. So are her being told, and totals such as "1 of 2 done".
- **Who is done, late or overdue follows the rules.** A status comes from her counts, her finishing time and the due time, as NOTES.md says. Her own list uses the due time as it now stands.
  - It's only tested that her teacher's list does too. So are the order of each list, and which skill she's offered.
- **A pupil sees only her own.** Each assignment in her list is hers, with her own counts. Only her teacher can open everyone's counts.
  - It's only tested that nothing else she's sent shows who else has one, or how they're doing.
- **No pupil is sent one that's put away.** Her list has none that's put away, and does have the skill, target and due time of each of her others. None that's put away is sent with her home, her problem or a new mark. Putting one away or bringing it back changes no counts, no due time and no other assignment.
  - It's only tested that she isn't told of finishing one that's away, that it stays away when its due time or pupils change, and that two identical assignments are both listed.
- **Only her teacher sets them.** Only her teacher can set, change, put away, bring back or delete an assignment, or say who has it, and none of that changes anyone's practice. Its skill and target never change, and a new due time is in the future.
  - It's checked that an assignment is deleted with its skill or class, and that a removed pupil is taken off it. The limit of 100 is only tested.

### Who may see and do what

- **Pupils see only their own work.** Her work in a class can only be opened by her own account, or by that class's teacher. For anyone else, asking for a problem or a report of work gets the same reply whatever her progress is, and whether or not she's in the class.
  - It's only tested that her saved answers make no difference to those replies either, and that no other reply gives anything away, as by a count.
- **A replaced password opens none of her work.** Only an admin, or the teacher of all her classes, can replace her password, and that makes it temporary. While it's temporary, her account can't open or change any work, or join or change a class. Only her account can end that.
  - **Whoever knows the temporary password can choose the next one, and then open her work.** It's only tested that the next one has to differ, that her other sessions then end, and that every other call is refused until then.
- **Nobody else can change a class or her progress.** Only its teacher can change a class or remove a pupil. Only she or her teacher can change her progress, and only her own account can put her in a class.
  - It's checked that her work is deleted when she leaves, or her class is deleted. Class codes, accounts and roles are only tested.

## Reading the code

- share/ has the arithmetic and the teaching, as pure functions. Start at journey.stet, which decides on detours.
- src/ is the server. state.stet has the saved data, and practice.stet takes a pupil's answers. rules.stet lists what every change has to follow, with the help of practice_rules.stet, and access.stet says who may see what. assignments.stet is the teacher's side of assignments, and homework.stet is the pupil's. routes.stet turns away a temporary password. After changing a saved type, run `stet accept`.
- site/ is the page, which starts in site/src/app.stet.
- Each .tests file tests the module that has its name, or else the subject that it's named for. src/school.tests and src/screens.tests have the helpers that they share, and test/full_class.py runs the largest class through the built server.

The page uses Stet's look, data_table, zoomable, tabs, dialog, menus, toasts, tooltips, Notices and MultiSelect. It leaves tree_view, since a skill can rest on several others, and sortable, since the order of skills comes from their prerequisites.

## Putting it online

Stet's pages are experimental, and have known bugs.

For a hosting service, run `stet release --verify --target x86_64-linux-gnu` and then `stet deploy docker`, which adds a Dockerfile and out/backup. `stet help deploy` lists the other kinds of host. Ship everything in out/, and give it these settings:
- HOST=0.0.0.0 serves other machines, and PORT is 8080 by default. HOSTS lists the names that people call it by, separated by commas, such as practice.example.com. The server refuses any other, apart from an address or a local name such as localhost.
- STET_BEHIND_PROXY=https says that a proxy in front of it handles TLS. With no proxy, as on a local network, set it to `none`. Passwords and cookies then travel unencrypted.
- DATA is the folder that it saves in, which has to be on a disk that lasts. After the first start, set DATA_THERE=1, so that it won't start empty if that disk is missing. Back it up with `out/backup --from FOLDER --to NEW_FOLDER`, and never with cp.
- ADMIN_EMAIL and ADMIN_PASSWORD add an admin. Use an address that's yours, since its mail can reset the password. If no admin can sign in, a new address adds another.
- SMTP is the mail relay's HOST:PORT, and SMTP_LOGIN is user:password@HOST if it needs a login. MAIL_FROM is the sender's address, and SITE_URL is where a mail's links lead.
