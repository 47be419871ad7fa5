# Notes

## Open questions
The brief leaves these open. Each has the answer that the app gives today.

- **How many is "several"?** Three misses start a detour and three successes finish it. A teacher can change both for a class.
- **Which earlier skill, if there are several?** One that hasn't been checked yet for this trouble. Among those, the one that her mistakes point to, and otherwise her weakest.
- **What if there's no earlier skill?** She stays where she is, and the teacher is told that she's stuck.
- **Is "where she left off" the skill or the very problem?** The skill. She has been shown the answer to the problem that she missed, so she gets a fresh one.
- **Where does trouble "begin"?** A skill is in trouble from a run of misses until a run of successes in that skill. Trouble begins at each such skill that has no other anywhere beneath it.
- **Does an answer have to be in lowest terms?** No. 2/4, 1/2 and 0.5 are the same answer.
- **Do pupils have email?** We assume not. They join with a class code and a username, and their teacher or an admin replaces a forgotten password.

## Rules that must always hold
Who may see and do what. These hold of the person, and not just of the account, apart from the limit on temporary passwords that README.md gives:
- A visitor can only sign in, ask for a password link, or join with a class's code.
- A pupil practices in the classes that she has joined. She sees only her own work, and nothing about her classmates.
- A teacher sets up their own classes, and sees the work that's done in them. They see nothing of another teacher's classes.
- An admin invites teachers, gives out roles, and can act as the teacher of any class.
- Only a pupil herself can join a class, or answer her problems.
- A teacher may replace a pupil's password only if every class that she's in is theirs. Otherwise they're told to ask an admin, which does show that she has another class. An admin may replace any pupil's.
- A password that someone else has replaced for a pupil opens none of her work. It's temporary, whoever set it, and with it she can only choose her own or sign out.
- The password that she chooses must differ from the temporary one, which then stops working. Her other sessions end, and her work is as it was.

Practice:
- An answer is right only if it's exactly the right number. Nothing is rounded, so 0.333 isn't 1/3.
- No mark is ever shown that disagrees with its saved number and problem. A report or a repeat that reads one gives an error instead.
- A detour goes only to a prerequisite of the skill that she failed.
- Finishing a detour returns her to the skill where she left off. Only her teacher can end one early.
- Once a teacher is told that a pupil needs help in a skill, neither a miss nor a change of prerequisites takes that away. It ends only when she mends or masters that skill, it's deleted, or she leaves the class.
- The problem that she's asked comes from the skill that she's on. An answer to any other is refused, and counts for nothing.
- She can't get rid of a problem except by answering it. Each skill keeps the one that she left there, however she left, and she meets it when she's next on that skill, by choice or on a detour. It's replaced then only if it no longer fits the skill's range. It goes when the skill is deleted, or she leaves the class.
- Each problem counts once, however often it's submitted. The first answer stands, and its mark never changes.
- No skill comes before itself, either directly or through others.
- Each press of the keypad types the key that was under her finger, once.

The diagram:
- However many skills a class has, it opens large enough to read, and each of them can be reached.

Assignments:
- An assignment's counts are exactly her answers in its skill from when she was given it until she finished, each counted once. Nothing else adds to them.
- A pupil sees only her own assignments, and nothing of who else has one or how they're doing.
- Only a class's teacher or an admin can set, change or delete an assignment, or see who has done it. Its skill and target never change.
- No pupil is shown or offered an assignment while it's put away, except that a practice screen that's already open may keep showing it until she next answers or reloads.
- Only its teacher or an admin can put one away or bring it back, and neither moves anyone or changes her practice.

## Other rules
The owner has settled these:
- Teachers don't approve new pupils, so anyone who has a class's code can join it.
- A teacher may have any number of classes.
- A division that's just copied out, as 56/8 for 56 ÷ 8, is handed back and doesn't count. So is any fraction, right or wrong, where only a missing top number was asked for.
- A pupil can be added to an assignment after its due time, and is "Overdue" at once.
- One who is added to an assignment that she already has keeps her counts.
- Her answers count toward an assignment while it's put away, even if she was added while it's away. So she can finish it without being told, and her teacher sees that.

Assignments:
- An assignment has one skill, a target of 1 to 50 right answers, a due time, and one or more of the class's pupils. A class can have 100. Anything else is refused with its reason.
- "Everyone" and "Those whose trouble begins here" pick the pupils of that moment, and the teacher can adjust the choice.
- A due time must be in the future when it's set or changed. It's entered and shown in the reader's local time, and the server's clock says when it has passed.
- The teacher can change the due time, add pupils, take pupils off, or delete the assignment. Whoever is newly added, or added back after being taken off, starts from 0. One that's left with no pupils stays.
- An answer counts toward each of her unfinished assignments in its skill, whether she chose the skill or is on a detour. Right answers needn't be in a row.
- She finishes with the answer that reaches the target, which tells her so unless it's put away. Her counts and finishing time then stay fixed, even when her older answers are dropped.
- Unfinished, she's "Not started" until an answer counts and then "Started", but "Overdue" once the due time has passed. She can still finish. Finished, she's "Done" if that was at or before the due time as it now stands, and otherwise "Done late".
- Getting, finishing or losing an assignment doesn't move her, or change her practice.
- Her home lists each class's unfinished assignments, earliest due first, with a tie going to the one that was created first. Finished ones are folded away. While she practices, she sees her progress on the first unfinished one in that skill.
- The teacher's tab lists them with the latest due first, and the newest first in a tie. A count such as "1 of 2 done" includes late ones. Opening one lists its unfinished pupils first, with where each pupil's trouble begins.
- An assignment's page has "Put away", whether or not it's due yet. That needs no confirmation, and takes it off all of its pupils' screens, including their finished lists. An open home follows by itself.
- The teacher's tab has those that are put away in a folded section, such as "Put away (2)", in the usual order. It's absent when it's empty. Opening one says that it's put away, and shows its pupils as usual.
- "Bring back" returns it to its usual place in every list, with the same due time, even if that has passed. Putting away one that's already away changes nothing, nor does bringing back one that isn't.
- While it's away, the teacher can still change its due time and pupils, or delete it. It's still one of the class's 100, and goes with its skill.
- Deleting a skill deletes its assignments, and the confirmation says how many. If that number has changed since, nothing is deleted until the teacher confirms again.
- Removing a pupil takes her off that class's assignments, and joining again doesn't restore them.

The rest:
- A class has up to 30 skills, each with a different name. A range has at least two numbers, within limits that depend on the kind of problem.
- A skill's kind of problem can't be changed.
- When a skill is deleted, the skills that came after it take over its prerequisites. Its counts leave each pupil's totals, though her saved answers stay.
- Deleting a skill is refused as changed only if it changed between pressing Delete and confirming.
- A detour can lead to another, further down. She comes back up a step at a time, and only successes since a detour began count toward finishing it.
- Five successes in a row master a skill, unless the teacher sets another number. A run of misses takes that away again.
- If every prerequisite has been checked and she still misses, the detours go around again, and the teacher is told that she needs help, wherever her trouble begins.
- A pupil who needs help in a skill still takes its detours, including to a new prerequisite. If its latest went to one that hadn't been checked, the skill counts as only tricky when her weakest is chosen.
- A class has up to 100 pupils, and a pupil can be in several classes. Her work in each is separate.
- An answer can be a whole number, a fraction, a mixed number or a decimal. Anything else is handed back, and doesn't count.
- A message about her answer appears just above the field, and can be read in full. It never moves or covers the field, the keys or Check. Several at once may cover the foot of the problem, until they end or she dismisses them.
- A pupil may choose any skill, except while she's on a detour. Changing skills doesn't clear a run of misses, and reloading doesn't change her problem.
- A screen that has been open since before she left a skill can't answer its problem, even once she's back. That answer doesn't count, and she's shown the problem again.
- A new range applies from a pupil's next problem. If a teacher deletes or unlinks the skill of a detour, the pupil goes back to the skill that sent her there.
- A pupil's latest 200 answers in each class are kept. Older ones stay in her totals.
- An answer to a problem from before her oldest kept answer is refused and changes nothing, whether or not she has 200 yet. She's told that it's too old, and that it still counts if she answered it before.
- The overview, the Assignments tab and a teacher's list of classes read each pupil's latest answer, so a bad mark on that one makes them an error too.
- A teacher can end a pupil's detours, which takes her back to the skill that she chose.
- Removing a pupil deletes her work in that class, but not her account. She can join again until the class's code is changed.
- A pupil is offered her detour first, then her first unfinished assignment, then the skill that her teacher has starred, then the one that she was on, and then the earliest. Those that she has mastered are passed over, unless it's for a detour or an assignment.
- An admin can also replace a pupil's password from People, which reaches a pupil who is in no class.
- To choose her own password she types the temporary one again. A pupil who has an email address, and uses a mailed link in place of a temporary password, is still asked to choose her own, since the link can't tell whether she entered the same one.
- The diagram shrinks to fit the window, so the ready-made one needs no scrolling at 1280 by 800. It stops at four fifths of its full size in any window, so one with many more levels, or with more than about ten rows of names, runs on below.
- A diagram that's then too wide opens on its middle, scrolls sideways inside its frame, and says so. The page itself doesn't scroll sideways. The zoom buttons stay whole and cover no skill, and they enlarge the part that has been scrolled to. On paper it shrinks to fit.
- All five of a class's tabs show on a screen that's 390 pixels wide.
