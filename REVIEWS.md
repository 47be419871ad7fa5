# Reviews

## 2027-01-08, at 351b0e5

Two bugs, neither of which loses work, gives a wrong mark or shows anyone another's work.

### Bugs

**1. A wide diagram shrinks until it can't be read.**
- Input: a class has Adding, and ten skills, "Tables up to 3" to "Tables up to 12", that each rest on it. Ann misses three in the last. The teacher opens Overview in Chromium at 1280 by 800.
- Right answer: a diagram that can be read. SPEC.md has the teacher see in it where each pupil's trouble begins, and NOTES.md says that it "stops at four fifths of its full size, to stay readable".
- What it did: drew it at 37% of full size, in a strip 76 pixels tall, with Ann's name in 4.4-pixel type. Five skills side by side are already down to 73%. With eight unlinked skills, the zoom buttons cover the last one. With the 30 that a class may have, all unlinked, it's at 12% in a strip 13 pixels tall, and the zoom buttons are mostly cut off. The list beside the diagram stays right.

**2. "Needs help" goes away while she's still missing, once her skill has gained a prerequisite.**
- Input: at the usual pace, C rests on B, and B on A. Ann chooses C, misses three, gets three right on her detour in B, and then does both again. Her teacher is now told that she needs help. The teacher deletes B, and Ann misses three more in C.
- Right answer: she still needs help. NOTES.md says that the teacher is told so "until she mends that skill", and she has never had an answer right in C.
- What it did: those three misses cleared it, and the overview said only that she's on a detour. The same happens if, in place of deleting a skill, the teacher gives the one that she's stuck in another prerequisite.

### For the owner to decide

I tried the gaps that README.md, NOTES.md and the claims name. These could hurt someone.
- **A teacher can act as a pupil, and follow her into another teacher's class.** I replaced Cy's password, chose the "own" one in her place, and handed it over. When she then joined another teacher's class, my session could read her answers there. README.md warns of this.
- **An open practice screen still shows an assignment that's put away,** though the ticket says that no pupil is shown one. It kept "Assignment: 1 of 2" and the due time, even on the new problem after "Next problem", until she next pressed Check. An answer that's sent again after a lost reply also gets its first reply, with the assignment in it.
- **She can finish one while it's away.** She isn't told, and her teacher sees "Done", so the record keeps changing after it's put away.
- **She can master Dividing without dividing.** 64/8 is handed back for 64 ÷ 8, but 640/80 is right. Adding a 0 to both numbers five times mastered the skill.
- **After a detour, her "fresh" problem can be the one that she missed,** whose answer she was shown. That happened on 63 of 300 returns to multiplying from 7 to 8, and on 4 of 300 from 2 to 9.

### What I tried, and found right

All of it was on the built server, over HTTP and in Chromium.
- **The largest class, with crashes:** 100 pupils, 100 assignments, and all 14 kinds at both ends of their ranges. They gave 15,000 answers, with repeats, while assignments were put away and brought back, and the server was killed three times. Every mark, total and assignment count matched a separate model. With 40 full classes, the slowest of four queries that I timed took 25 ms.
- **Strangers:** a visitor, a classmate and another teacher, including with one class's ids under another's. Also a temporary password, a disabled pupil, a demoted teacher's open page, and Back after signing out.
- **Two at once:** 20 different answers to one problem, two admins disabling each other, double clicks, and screens left open over an ended detour, a removal or a changed assignment.
- **Odd input:** answers at the limits of a 64-bit number, odd names and usernames, and due times at both clock changes and in the year 9999, in two time zones.
- **A data file cut short:** the server refuses to start, and says why.

## 2027-01-08, at ca6130a

A second look at the same code, where the review above didn't go. Two more bugs, and the first gets a pupil marked wrong for a right answer. I didn't try the two above again.

### Bugs

**1. After an answer is handed back, the keypad drops a key, or types another digit.**
- Input: in Chromium with touch, at 768 by 1024, Bo is asked 8 × 8 in the ready-made set. He taps Check with nothing typed, and is told "This is required." Then he taps 6, 4 and Check, each in the middle of its key, over half a second apart.
- Right answer: 64 is sent and marked right, since that's what he pressed. The keypad is all that a tablet offers him, and NOTES.md says that a mark never changes.
- What it did: lost the 4, said "Not quite. You wrote 6, and it's 64", and saved a miss. For 3 × 7, tapping 2 and 1 just ten pixels below their middles gave **26**, which was saved as a miss too. The field does show the wrong number before he presses Check.
- It's the second key after the message, which goes away during that press, so that the keypad jumps up. It happened on every try in the middle or lower half of a key, with taps up to a second apart, and at 390 pixels wide too. With a mouse the key is lost, but no other is typed. "Write a number, such as…" and "Write just the missing top number" do the same, and Erase is lost like any other key.

**2. Deleting one skill gets the next deletion refused, for a change that nobody else made.** This one is small, and loses nothing.
- Input: a teacher with one tab open takes the ready-made set, and deletes Multiplying. Fifteen seconds later they press Delete on Dividing, and confirm.
- Right answer: Dividing is deleted. Nothing changed between pressing Delete and confirming.
- What it did: kept it, and said "That wasn't saved, because this has changed since you opened it." A second try works. Deleting Adding, Subtracting, Multiplying and Dividing in turn was refused three times in four.

### For the owner to decide

- **The keypad ignores the cursor.** With the cursor between the digits of 13, pressing 2 gives 132. With the whole answer selected, a digit is added to it. Erase always takes the last character.
- **On a phone that's held sideways, she can't see her new problem.** At 844 by 340, "Next problem" leaves it above the top of the screen, and shows only the field and the keypad.
- **A teacher is told that a disabled pupil "can sign in with the new password",** and she can't. Her page doesn't say that she's disabled.
- **Sending an invitation again takes back a role.** Someone who was invited and then made an admin became a teacher again, with no warning.
- **A lower pace isn't applied to a run that she already has.** With four in a row, and mastery lowered to three, she's shown "3 of 3 in a row to master it". She hasn't mastered it, and a miss then starts her again.
- **She can master Adding without adding,** much as with Dividing above. "19 12/1" is read as a mixed number, so it's right for 19 + 12. Five of those mastered the skill.

### What I tried, and found right

- **Upgrades:** ten pupils' work, saved by e60be9c, then opened by 522264b and by this version, with the server killed each time. Every problem, detour and answer was unchanged, and a saved assignment wasn't put away. Pages left open from 522264b still worked, and one that changed a due time didn't bring the assignment back.
- **The data folder:** reached through a link, missing under DATA_THERE, opened by a second server, and opened by an older version. The last three refuse to start, and say why.
- **Mail and accounts:** an invitation arrived after its relay was down and the server was killed, beside one to a refused address. Also old and used links, withdrawing an account that's in use, ADMIN_EMAIL set to a pupil's username, a lookalike @ in a username, 30 wrong passwords, and a call from another site.
- **A shared device:** signing out in another tab, and another pupil's session arriving under an open problem. No answer went to the wrong pupil, and no typing was left in storage.
- **The forms, in Chromium:** joining after refusals, Enter pressed twice or held down, a slow network, a reload in a dialog, a prerequisite deleted during an edit, and sorting and searching tables. Eight screens fit at 390, 768 and 1280 pixels wide, with long names.
- **The working that's shown after a miss:** 2,240 problems, of all 14 kinds in four ranges each. Every answer and every equation matched a separate check in Python.

I didn't try backups, the Docker files, a real tablet or any browser but Chromium.
