# Practice Down to Basics

Arithmetic practice that traces a pupil's repeated mistakes to an earlier skill, and brings her back once it's mended. It's a web page and its server, written in Stet.

- **A teacher** builds a class's skills from 14 kinds of problem, or starts from a ready-made set. A live diagram shows where each pupil's trouble begins, and who needs help. They can set assignments for some pupils, see who has done them, and put them away without losing that record.
- **A pupil** joins with the class's code, and needs no email. After a miss she's shown the working. After several she takes a detour, to the prerequisite that her mistakes point to. Her home lists her assignments.
- **An admin** invites teachers, and can teach any class.

## Starting it

    ADMIN_EMAIL=you@example.com ADMIN_PASSWORD='choose your own' stet run --watch

That needs Node 22.15 or later. Sign in at http://127.0.0.1:8081, create a class, and use the ready-made set. Then join as a pupil in a private window, and get Adding fractions wrong three times. `stet run` prints any mail that it would send.

A teacher can replace a pupil's forgotten password if all of her classes are theirs, and an admin can replace any pupil's. The new one is temporary, and opens nothing until she has chosen her own. **A teacher could still take that step in her place, and so act as her, or hand her a password that they know.** They could then follow her into a class that she joins later. Admins can demote or disable each other.

## What's proved, and what's only tested

The rules about saved work are proved for every mutation, including any that's added later, and the store checks them on every change too.

| Rule | Proved | Where the proof stops |
|-|-|-|
| Answers are marked exactly | A saved answer's number is read from the text that's saved with it, and is marked right just when it's the problem's true answer, for every kind of problem. A fraction is never taken for a missing top number. A whole number, a fraction, a mixed number or a decimal is read as just that number | The proof of reading covers plain forms such as 1 1/2 and 0.25, with up to nine digits in each part. Other forms and refusals are only tested. So is that the text saved is what she typed, that the problem is the one she saw, and that a copied division is handed back |
| No wrong mark is shown | Whatever is in the saved data, an answer that's read for a report or a repeat has the mark that its number and problem call for | That's because it's checked on every read, which gives an error otherwise. That the replies and the page pass the mark on unchanged is only tested |
| She can't skip a problem | A problem stays in its skill until she answers it, the skill is deleted, she leaves the class, or it's out of range when she comes back. If an answer takes her to another skill, its problem isn't left behind | That her desk shows that problem is only tested. That a deleted skill's problem goes is checked on every change |
| Each problem counts once | An answer is only saved to the problem that she's being asked, whose number never comes up again while she's in the class. It adds one to that skill's total, and one to its right answers if it's right. Nothing else changes a total, and one is only lost if its skill is deleted or she leaves | That a repeat is sent the first mark is only tested, under races, lost replies and crashes |
| A mark never changes, and only she answers | No change edits a saved answer, and only her own account can add one. One is only dropped when she leaves, or if 200 others remain | That it's the oldest that goes is only tested |
| Runs are counted "in a row" | A right answer adds one to her successes and clears her misses, and a wrong one does the opposite. Both start again in a skill that she has just failed or been sent to | Mastery, and her other standings, are only tested |
| A detour goes only to a prerequisite | A detour starts just when an answer completes a run of misses and there's an earlier skill. It goes to a prerequisite of the skill that she failed, and keeps her way back | Which prerequisite is chosen is only tested |
| Finishing it returns her to where she left off | An answer ends a detour just when it completes a run of successes, and takes her back exactly one step. Otherwise only her teacher or an admin can move her on a detour, and only back | How far back a teacher takes her is only tested. That nobody is left on a deleted or unlinked skill is checked on every change |
| Her teacher is told when she's stuck | The overview says that she needs help just when she's stuck at some skill | When she becomes stuck, and how the page shows it, are only tested |
| Her problem comes from her skill | Whenever she answers or her skill changes, the problem that she's asked next is of that skill's kind, and within its range | That a skill's kind never changes is checked on every change. That a fresh problem differs from the one that she has just answered is only tested |
| No skill comes before itself | Skills that are listed after their prerequisites have no circle, however long | That order is checked whenever a list of skills is made |
| Pupils see only their own work | An export can only open her work for her, an admin, or the teacher of the class that it was done in. Her progress, and whether she's in a class at all, make no difference to anyone else's desk or report of work, or to their refusals | That no other reply gives anything away, as by a count, is only tested. So is that her saved answers make no difference. The tests include a pupil of two teachers. A refusal to replace her password does show that she has another class |
| An assignment's counts are exactly her answers | Her counts start at 0. Each answer that's saved adds one to every unfinished assignment of hers in the skill that she was on, even one that's put away, and one to its right answers if it's right. Nothing else changes them, and only her teacher or an admin can remove them. She finishes with the answer that reaches the target, and they then stay fixed | That the finishing time is the clock's, that she's told, and the "1 of 2 done" are only tested. |
| Who is done, late or overdue | A status follows from her counts, her finishing time, the due time and the present, as NOTES.md says. The ones that she's shown use the due time as it now stands | That the teacher's view does too, the order of each list, and which skill she's offered are only tested |
| A pupil sees only her own assignments | Each assignment in the list that her screens are given is hers, with her own counts. The counts of all its pupils can only be opened by the class's teacher or an admin | That nothing else she's sent depends on who else has one, or how they're doing, is only tested. So is that the replies and the page pass on all of hers, unchanged |
| No pupil is shown one that's put away | Her home, her desk and the progress that comes with a marked answer never have an assignment that's put away. The skill, target and due time of each of her others are in her list. Putting one away or bringing it back works just when its teacher or an admin asks and it still exists, and changes no counts, no due time and no other assignment | That the page shows and offers just what it's sent, and that she isn't told of finishing one that's away, are only tested. So are the teacher's folded section, that two alike are both listed, and that it stays away when its due time or pupils change. A practice screen that's already open keeps its progress bar until she next answers or reloads |
| Only her teacher sets them | Only its teacher or an admin can set, change, put away, bring back or delete an assignment, or say who has it. Its skill and target never change, and a new due time is in the future. None of those calls changes anyone's practice | That one goes with its skill or class, and that a removed pupil is taken off, are checked on every change. The limit of 100, and who the form picks, are only tested |
| A replaced password opens none of her work | Only an admin, or the teacher of all her classes, can replace her password, and that makes it temporary. An account whose password is temporary can't open or change any work, or join or change a class. Only that account can end this | That it takes a different password to end it, and that her other sessions then end, are only tested. So is that every other call is refused, even one that's still arriving as she chooses |
| Who may change what | Only its teacher or an admin can change a class or remove a pupil, and only they or the pupil can change her progress. Only her own account can put her in a class | That no work outlives its pupil or class is checked on every change. Class codes and accounts are only tested |

The proofs are about calls that return, and they trust Stet's store and its sign-in. Apart from the check on marks, they don't judge rows that were saved earlier. Nor do they say that a valid request is accepted: scenes test that, and src/practice_model.tests and src/assignment_model.tests compare whole lessons with plain models.

Where trouble begins, the diagram and the rest of the page are only tested. To check it all, run `stet prove --thorough` and then `stet test --thorough --scripts`, which also needs Chromium and Python 3.

## Reading it

NOTES.md has the rules in a user's words.

- share/ has the arithmetic and the teaching, as pure functions. Start at journey.stet, which decides on detours.
- src/ is the server. state.stet has the saved data, rules.stet and practice_rules.stet what every change has to follow, and access.stet who may see what. assignments.stet is the teacher's side of assignments, and homework.stet the pupil's. routes.stet turns away a temporary password. After changing a saved type, run `stet accept`.
- site/ is the page, which starts in site/src/app.stet.

The page uses Stet's look, data_table, zoomable, tabs, dialog, menus, toasts, tooltips and MultiSelect. It leaves tree_view, since a skill can rest on several others, and sortable, since the order of skills comes from their prerequisites.

## Putting it online
Stet's pages are experimental, and `stet doc KNOWN.pages` lists their known bugs.

For a hosting service, run `stet release --verify --target x86_64-linux-gnu` and then `stet deploy docker`, which adds a Dockerfile and out/backup. Ship everything in out/, and give it these settings. `stet doc DEPLOY BACKUPS` has the rest.
- HOST=0.0.0.0 serves other machines, and PORT is 8080 by default. HOSTS lists the names that people call it by, separated by commas, such as notes.example.com or a router's nas.lan or nas.fritz.box. The server refuses any other, apart from an address or a local name such as localhost.
- STET_BEHIND_PROXY=https says that a proxy in front of it handles TLS. With no proxy, as on a local network, set it to `none`. Passwords and cookies then travel unencrypted.
- DATA is the folder that it saves in, which has to be on a disk that lasts. After the first start, set DATA_THERE=1, so that it won't start empty if that disk is missing. Back it up with `out/backup --from FOLDER --to NEW_FOLDER`, and never with cp.
- ADMIN_EMAIL and ADMIN_PASSWORD add an admin. Use an address that's yours, since its mail can reset the password. If no admin can sign in, a new address adds another.
- SMTP is the mail relay's HOST:PORT, and SMTP_LOGIN is user:password@HOST if it needs a login. MAIL_FROM is the sender's address, and SITE_URL is where a mail's links lead.
