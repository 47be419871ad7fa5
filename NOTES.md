# Notes

## Rules that must always hold

### Who may see and do what
These hold of the person, and not just of the account, apart from the limit on temporary passwords that README.md gives.
- A visitor can only sign in, ask for a password link, or join with a class's code.
- A pupil practices in the classes that she has joined, and only she can join one or answer her problems. She sees only her own work and assignments, and nothing about her classmates.
- A teacher sets up their own classes, and sees the work that's done in them. They see nothing of another teacher's classes.
- An admin invites teachers, gives out roles, and can act as the teacher of any class.

### Passwords
- A teacher may replace a pupil's password only if every class that she's in is theirs. Otherwise they're told to ask an admin, which does show that she has another class. An admin may replace any pupil's.
- A password that someone else has replaced for a pupil opens none of her work. It's temporary, whoever set it, and with it she can only choose her own or sign out.
- The password that she chooses must differ from the temporary one, which then stops working. Her other sessions end, and her work is as it was.

### Problems and answers
- An answer is right only if it's exactly the right number. Nothing is rounded, so 0.333 isn't 1/3.
- Each problem counts once, however often it's submitted. The first answer stands, and its mark never changes.
- No mark is ever shown that disagrees with its saved number and problem. A report or a repeat that reads one gives an error instead.
- The problem that she's asked comes from the skill that she's on. An answer to any other is refused, and counts for nothing.
- She can't get rid of a problem except by answering it. Each skill keeps the one that she left there, however she left, and she meets it when she's next on that skill, by choice or on a detour. It's replaced then only if it no longer fits the skill's range. It goes when the skill is deleted, or she leaves the class.

### Skills and detours
- No skill comes before itself, either directly or through others.
- A detour goes only to a prerequisite of the skill that she failed.
- Finishing a detour returns her to the skill where she left off. Only her teacher can end one early.
- Once a teacher is told that a pupil needs help in a skill, neither a miss nor a change of prerequisites takes that away. It ends only when she mends or masters that skill, it's deleted, or she leaves the class.

### Assignments
- An assignment's counts are exactly her answers in its skill from when she was given it until she finished, each counted once. Nothing else adds to them.
- Only a class's teacher or an admin can set, change, put away, bring back or delete an assignment, or see who has done it. None of that moves a pupil or changes her practice.
- An assignment's skill and target never change.
- No pupil is shown or offered an assignment while it's put away, except that a practice screen that's already open may keep showing it until she next answers or reloads.

### Screens
- Each press of the keypad types the key that was under her finger, once.
- However many skills a class has, its diagram opens large enough to read, and each skill can be reached.

## Other rules

### Classes and accounts
- A teacher may have any number of classes, and a class has up to 100 pupils. A pupil can be in several classes, and her work in each is separate.
- Anyone who has a class's code can join it, with no approval from its teacher.
- Removing a pupil deletes her work in that class and takes her off its assignments, but she keeps her account. She can join again until the class's code is changed, which restores neither.
- An admin can replace a pupil's password from People too, which reaches a pupil who is in no class.
- To choose her own password, a pupil types the temporary one again. If she has an email address and uses a mailed link in its place, she's still asked to choose her own, since the link can't tell whether she entered the same one.

### Skills
- A class has up to 30 skills, each with a different name. A skill's kind of problem can't be changed.
- A range has at least two numbers, within limits that depend on the kind of problem. A new range applies from a pupil's next problem.
- When a skill is deleted, the skills that came after it take over its prerequisites, and its assignments go with it. Its counts leave each pupil's totals, though her saved answers stay.
- The confirmation for deleting a skill says how many assignments it has, counting those that are put away. The deletion is refused only if the skill or that number changed between pressing Delete and confirming.

### Answers
- An answer can be a whole number, a fraction, a mixed number or a decimal, and needn't be in lowest terms. So 2/4, 1/2 and 0.5 are the same answer.
- Anything else is handed back, and doesn't count. So is a division that's just copied out, as 56/8 for 56 ÷ 8. Where only a missing top number was asked for, so is any fraction, right or wrong, and any number that's worth the same as the problem's fraction.
- Reloading doesn't change her problem. But a screen that has been open since before she left a skill can't answer its problem, even once she's back. That answer doesn't count, and she's shown the problem again.
- Only a pupil's latest 200 answers in each class are kept, but older ones stay in her totals. A problem from before her oldest kept answer is too old to answer even if she has fewer than 200, and she's told that it still counts if she answered it before.
- The overview, the Assignments tab and a teacher's list of classes read each pupil's latest answer, so a bad mark on that one makes them an error too.

### Detours, trouble and mastery
- Three misses in a row start a detour, three successes finish it, and five master a skill. A teacher can change each number for a class. A run of misses takes mastery away again.
- A pupil may choose any skill, except while she's on a detour. Changing skills doesn't clear a run of misses.
- A detour goes to a prerequisite that hasn't been checked yet for this trouble. Among those, it picks the one that her mistakes point to, and otherwise her weakest.
- A detour can lead to another, further down. She comes back up a step at a time, and only successes since a detour began count toward finishing it.
- She comes back to the skill where she left off, with a newly drawn problem, since she has been shown the answer to the one that she missed.
- A teacher can end a pupil's detours, which takes her back to the skill that she chose. If they delete or unlink the skill of a detour, she goes back to the skill that sent her there.
- A skill is in trouble from a run of misses until a run of successes in that skill. Her trouble begins at each such skill that has no other anywhere beneath it.
- A pupil needs help after a run of misses in a skill that has no prerequisite left to check. With none at all she stays where she is, and otherwise the detours go around again. Her teacher is told, wherever her trouble begins.
- A skill that she needs help in sends her to a new prerequisite too. While its latest detour is to one that hadn't been checked, the skill counts as only tricky when her weakest is chosen.
- A pupil is offered her detour first, then her first unfinished assignment, then the skill that her teacher has starred, then the one that she was on, and then the earliest. Those that she has mastered are passed over, unless it's for a detour or an assignment.

### Assignments
- An assignment has one skill, a target of 1 to 50 right answers, a due time, and one or more of the class's pupils. A class can have 100, counting those that are put away. Anything else is refused with its reason.
- "Everyone" and "Those whose trouble begins here" pick the pupils of that moment, and the teacher can adjust the choice.
- A due time must be in the future when it's set or changed. It's entered and shown in the reader's local time, and the server's clock says when it has passed.
- The teacher can change the due time, add pupils, take pupils off, or delete the assignment, even while it's put away. One that's left with no pupils stays.
- A pupil who is added starts from 0, even if she had it before and was taken off, and is "Overdue" at once if its due time has passed. One who still has it keeps her counts.
- An answer counts toward each of her unfinished assignments in its skill, whether she chose the skill or is on a detour. Right answers needn't be in a row.
- She finishes with the answer that reaches the target, and is told so. That doesn't move her. Her counts and finishing time then stay fixed, even when her older answers are dropped.
- Unfinished, she's "Not started" until an answer counts and then "Started", but "Overdue" once the due time has passed. She can still finish. Finished, she's "Done" if that was at or before the due time as it now stands, and otherwise "Done late".
- Her home lists each class's unfinished assignments, earliest due first, with a tie going to the one that was created first. Finished ones are folded away. While she practices, she sees her progress on the first unfinished one in that skill.
- The teacher's tab lists them with the latest due first, and the newest first in a tie. A count such as "1 of 2 done" includes late ones. Opening one lists its unfinished pupils first, with where each pupil's trouble begins.
- An assignment can be put away from its page at any time, with no confirmation. It leaves its pupils' screens, including their finished lists and a home that's open. The teacher's tab has it in a folded section, such as "Put away (2)", which is absent when it's empty, and its page says that it's put away. "Bring back" returns it to its place in every list, with the same due time. Doing either twice is the same as once.
- Her answers count toward an assignment while it's put away, even if she was added while it's away. So she can finish it without being told, and her teacher sees that.

### Screens
- A message about her answer appears just above the field, and can be read in full. It never moves or covers the field, the keys or Check. Several at once may cover the foot of the problem, until they end or she dismisses them.
- The diagram shrinks to fit the window, so the ready-made one needs no scrolling at 1280 by 800. It stops at four fifths of its full size in any window, so one with many more levels, or with more than about ten rows of names, runs on below.
- A diagram that's then too wide opens on its middle, scrolls sideways inside its frame, and says so. The page itself doesn't scroll sideways. The zoom buttons stay whole and cover no skill, and they enlarge the part that has been scrolled to. On paper it shrinks to fit.
- All five of a class's tabs show on a screen that's 390 pixels wide.
