# Practice Down to Basics

Arithmetic practice that traces a pupil's repeated mistakes to an earlier skill, and brings her back once it's mended. It's a web page and its server, written in Stet.

- **A teacher** builds a class's skills from 14 kinds of problem, or starts from a ready-made set. A live diagram shows where each pupil's trouble begins, and who needs help.
- **A pupil** joins with the class's code, and needs no email. After a miss she's shown the working. After several she takes a detour, to the prerequisite that her mistakes point to.
- **An admin** invites teachers, and can teach any class.

## Starting it

    ADMIN_EMAIL=you@example.com ADMIN_PASSWORD='choose your own' stet run --watch

That needs Node 22.15 or later. Sign in at http://127.0.0.1:8081, create a class, and use the ready-made set. Then join as a pupil in a private window, and get Adding fractions wrong three times. `stet run` prints any mail that it would send.

A teacher can replace their own pupils' passwords, so could sign in as one of them, and see her other classes too. Admins can demote or disable each other.

## What's proved, and what's only tested

| Rule | Proved | Only tested |
|-|-|-|
| Answers are marked exactly | Two fractions count as the same just when they're exactly equal | Reading what was typed, making the problems, and working out their answers |
| A detour goes only to a prerequisite | Whichever mutation starts a detour, it goes to a prerequisite of the skill that she was on, and keeps her way back | Which prerequisite is chosen |
| Finishing it returns her to where she left off | A miss starts a detour just when her count of misses reaches the class's number and there's an earlier skill. A success ends one just when her count of successes does, and leaves her at the skill that sent her | Keeping those counts, and asking her next problem from the right skill |
| Each problem counts once | Marking adds at most one answer, to one skill, and moves on to a new problem | That a repeat isn't marked again, under races, lost replies and crashes. The store also checks that on every change |
| Pupils see only their own work | Exports can read saved work through just one function, which opens it only for her, an admin, or the teacher of the class that it's given | That each export gives it the right class, and that no reply tells a classmate anything |
| Who may change what | For every mutation, only its teacher or an admin can change a class, and only they or the pupil can change her progress | That only she can answer, and that a mark never changes. The store also checks both on every change |

Where trouble begins, the diagram and the rest of the page are only tested. To check it all, run `stet prove --thorough` and then `stet test --thorough --scripts`, which also needs Chromium and Python 3.

## Reading it

NOTES.md has the rules in a user's words.

- share/ has the arithmetic and the teaching, as pure functions. Start at journey.stet, which decides on detours.
- src/ is the server. state.stet has the saved data, rules.stet what every change has to follow, and access.stet who may see what. After changing a saved type, run `stet accept`.
- site/ is the page, which starts in site/src/app.stet.

The page uses Stet's look, data_table, zoomable, tabs, dialog, menus, toasts, tooltips and MultiSelect. It leaves tree_view, since a skill can rest on several others, and sortable, since the order of skills comes from their prerequisites.

## Putting it online
Stet's pages are experimental, and `stet doc KNOWN.pages` lists their known bugs.

For a hosting service, run `stet release --verify --target x86_64-linux-gnu` and then `stet deploy docker`, which adds a Dockerfile and out/backup. Ship everything in out/, and give it these settings. `stet doc DEPLOY BACKUPS` has the rest.
- HOST=0.0.0.0 serves other machines, and PORT is 8080 by default. HOSTS lists the names that people call it by, separated by commas, such as notes.example.com or a router's nas.lan or nas.fritz.box. The server refuses any other, apart from an address or a local name such as localhost.
- STET_BEHIND_PROXY=https says that a proxy in front of it handles TLS. With no proxy, as on a local network, set it to `none`. Passwords and cookies then travel unencrypted.
- DATA is the folder that it saves in, which has to be on a disk that lasts. After the first start, set DATA_THERE=1, so that it won't start empty if that disk is missing. Back it up with `out/backup --from FOLDER --to NEW_FOLDER`, and never with cp.
- ADMIN_EMAIL and ADMIN_PASSWORD add an admin. Use an address that's yours, since its mail can reset the password. If no admin can sign in, a new address adds another.
- SMTP is the mail relay's HOST:PORT, and SMTP_LOGIN is user:password@HOST if it needs a login. MAIL_FROM is the sender's address, and SITE_URL is where a mail's links lead.
