# Practice Down to Basics

Arithmetic practice that traces a pupil's repeated mistakes to an earlier skill, and brings her back once it's mended. It's a web page and its server, written in Stet.

- **A teacher** builds a class's skills from 14 kinds of problem, or starts from a ready-made set. A live diagram shows where each pupil's trouble begins, and who needs help. They can set assignments for some pupils, see who has done them, and put them away without losing that record.
- **A pupil** joins with the class's code, and needs no email. After a miss she's shown the working. After several she takes a detour, to the prerequisite that her mistakes point to. Her home lists her assignments.
- **An admin** invites teachers, and can teach any class.

## Starting it

    ADMIN_EMAIL=you@example.com ADMIN_PASSWORD='choose your own' stet run --watch

That needs Node 22.15 or later. Sign in at http://127.0.0.1:8081, create a class, and use the ready-made set. Then join as a pupil in a private window, and get Adding fractions wrong three times. `stet run` prints any mail that it would send.

A teacher can replace a pupil's forgotten password if all of her classes are theirs, and an admin can replace any pupil's. The new one is temporary, and opens nothing until she has chosen her own. **A teacher could still take that step in her place, and so act as her, or hand her a password that they know.** They could then follow her into a class that she joins later. Admins can demote or disable each other.

## What's proved, and what's only tested

The proofs are about the server: what it saves, and who may open it. The rules about saved work are proved for every call that changes it, including any that's added later. These limits apply to all of them:
- **What's on the screen is only tested.** So is the way there and back: that a pupil's typing reaches the saved answer, for the problem that she saw, and that replies pass on what's saved, complete and unchanged. Tests in Chromium check that no message moves or covers the keypad, on five sizes of screen, and that generated classes' diagrams can be read and each skill reached. Their touch is emulated.
- **That a valid request is accepted is only tested,** mostly by playing whole lessons and comparing them with plain models.
- The proofs trust Stet's store, sign-in and clock, and say nothing of a call that crashes. Apart from the check on marks, they don't judge what an earlier version saved.

In the tables, "her teacher" includes an admin. "Checked" means that a rule isn't proved, but the server refuses any change that breaks it.

### Practice

| Rule | Proved | Not proved |
|-|-|-|
| Answers are marked exactly | A saved answer is marked right just when its number is the true answer, for every kind of problem. Numbers written like 12, 3/4, 1 1/2 or 0.25 are read exactly, with up to nine digits in each part. A fraction is never taken for a missing top number | Only tested: other ways of writing a number, and which answers are handed back, such as a copied division |
| No wrong mark is shown | A saved mark that disagrees with its number and problem is never read out for a report or a repeat. That's because each is checked as it's read, and a bad one gives an error | |
| Each problem counts once | An answer is only saved for the problem that she's being asked, and only once. It adds one to that skill's total, and one to its right answers if it's right. Nothing else changes a total, unless the skill is deleted or she leaves the class | Only tested: that a repeat is sent the first mark. **That only goes back as far as her latest 200 answers in the class.** An answer to a problem from before the oldest that's kept is refused as too old, and changes nothing. If she answered it before, that answer still counts |
| A mark never changes, and only she answers | Only her own account can save an answer, and nothing can edit it. It's only dropped if she leaves the class, or 200 others remain | Only tested: that it's the oldest that goes |
| She can't skip a problem | A problem waits in its skill until she answers it, the skill is deleted, she leaves the class, or it's out of range when she comes back. One that she has answered isn't left waiting when she moves on | Checked: that a deleted skill's problem goes |
| Her problem comes from her skill | After she answers or changes skill, her next problem is of that skill's kind, and within its range | Checked: that a skill's kind never changes. Only tested: that a fresh problem differs from the one that she has just answered |
| Runs are counted "in a row" | A right answer adds one to her successes and clears her misses, and a wrong one does the opposite. Both start again in a skill that she has just failed or been sent to | Only tested: when a skill is mastered, mended or in trouble, and where her trouble begins |
| A detour goes only to a prerequisite | A detour starts just when she completes a run of misses in a skill that has a prerequisite. It goes to one of those, and keeps her way back | Only tested: which one is chosen |
| Finishing it returns her to where she left off | On a detour, a full run of successes takes her back exactly one step, and no other answer ends it. Otherwise only her teacher can move her on one, and only back | Checked: that nobody is left on a deleted or unlinked skill. Only tested: how far back her teacher takes her |
| Her teacher is told when she's stuck | Her summary for the teacher says that she needs help just when some skill is saved as one that she's stuck in. She stays stuck there until a right answer in it completes a run that mends or masters it, the skill is deleted, or she leaves the class | Only tested: when she becomes stuck |
| No skill comes before itself | Skills that are listed after their prerequisites can't go in a circle, however long | Checked: that they're listed in that order |

### Assignments

| Rule | Proved | Not proved |
|-|-|-|
| The counts are exactly her answers | Her counts start at 0. Each answer counts once toward every unfinished assignment of hers in that skill, even one that's put away. She finishes with the answer that reaches the target. Nothing else changes her counts, and only her teacher can remove them | Only tested: her finishing time, that she's told, and totals such as "1 of 2 done" |
| Who is done, late or overdue | A status follows from her counts, her finishing time and the due time, as NOTES.md says. Her own list uses the due time as it now stands | Only tested: that her teacher's list does too, the order of each list, and which skill she's offered |
| A pupil sees only her own | Each assignment in her list is hers, with her own counts. Only her teacher can open everyone's counts | Only tested: that nothing else she's sent shows who else has one, or how they're doing |
| No pupil is shown one that's put away | Her list has none that's put away, and does have the skill, target and due time of each of her others. None that's put away is sent with her home, her problem or a new mark. Putting one away or bringing it back changes no counts, no due time and no other assignment | Only tested: that she isn't told of finishing one that's away, that it stays away when its due time or pupils change, and that two identical assignments are both listed. A practice screen that's already open keeps its progress bar until she next answers or reloads |
| Only her teacher sets them | Only her teacher can set, change, put away, bring back or delete an assignment, or say who has it, and none of that changes anyone's practice. Its skill and target never change, and a new due time is in the future | Checked: that an assignment is deleted with its skill or class, and that a removed pupil is taken off it. Only tested: the limit of 100 |

### Who may see and do what

| Rule | Proved | Not proved |
|-|-|-|
| Pupils see only their own work | Her work in a class can only be opened by her own account, or by that class's teacher. For anyone else, asking for a problem or a report of work gets the same reply whatever her progress is, and whether or not she's in the class | Only tested: that her saved answers make no difference to those replies either, and that no other reply gives anything away, as by a count. A refusal to replace her password does show that she has another class |
| A replaced password opens none of her work | Only an admin, or the teacher of all her classes, can replace her password, and that makes it temporary. While it's temporary, her account can't open or change any work, or join or change a class. Only her account can end that | **Whoever knows the temporary password can choose the next one, and then open her work.** Only tested: that the next one has to differ, that her other sessions then end, and that every other call is refused until then |
| Who may change what | Only its teacher can change a class or remove a pupil. Only she or her teacher can change her progress, and only her own account can put her in a class | Checked: that her work is deleted when she leaves, or her class is deleted. Only tested: class codes, accounts and roles |

To check it all, run `stet prove --thorough` and then `stet test --thorough --scripts`, which also needs Chromium and Python 3.

## Reading it

NOTES.md has the rules in a user's words.

- share/ has the arithmetic and the teaching, as pure functions. Start at journey.stet, which decides on detours.
- src/ is the server. state.stet has the saved data, rules.stet and practice_rules.stet what every change has to follow, and access.stet who may see what. assignments.stet is the teacher's side of assignments, and homework.stet the pupil's. routes.stet turns away a temporary password. After changing a saved type, run `stet accept`.
- site/ is the page, which starts in site/src/app.stet.

The page uses Stet's look, data_table, zoomable, tabs, dialog, menus, toasts, tooltips, Notices and MultiSelect. It leaves tree_view, since a skill can rest on several others, and sortable, since the order of skills comes from their prerequisites.

## Putting it online
Stet's pages are experimental, and `stet doc KNOWN.pages` lists their known bugs.

For a hosting service, run `stet release --verify --target x86_64-linux-gnu` and then `stet deploy docker`, which adds a Dockerfile and out/backup. Ship everything in out/, and give it these settings. `stet doc DEPLOY BACKUPS` has the rest.
- HOST=0.0.0.0 serves other machines, and PORT is 8080 by default. HOSTS lists the names that people call it by, separated by commas, such as notes.example.com or a router's nas.lan or nas.fritz.box. The server refuses any other, apart from an address or a local name such as localhost.
- STET_BEHIND_PROXY=https says that a proxy in front of it handles TLS. With no proxy, as on a local network, set it to `none`. Passwords and cookies then travel unencrypted.
- DATA is the folder that it saves in, which has to be on a disk that lasts. After the first start, set DATA_THERE=1, so that it won't start empty if that disk is missing. Back it up with `out/backup --from FOLDER --to NEW_FOLDER`, and never with cp.
- ADMIN_EMAIL and ADMIN_PASSWORD add an admin. Use an address that's yours, since its mail can reset the password. If no admin can sign in, a new address adds another.
- SMTP is the mail relay's HOST:PORT, and SMTP_LOGIN is user:password@HOST if it needs a login. MAIL_FROM is the sender's address, and SITE_URL is where a mail's links lead.
