# Reviews

## 2027-01-08, at 351b0e5

Two bugs, neither of which loses work, gives a wrong mark or shows anyone another's work.

### Bugs

**1. A wide diagram shrinks until it can't be read.**
- Input: a class has Adding, and ten skills, "Tables up to 3" to "Tables up to 12", that each rest on it. Ann misses three in the last. The teacher opens Overview in Chromium at 1280 by 800.
- Right answer: a diagram that can be read. SPEC.md has the teacher see in it where each pupil's trouble begins, and NOTES.md says that it "stops at four fifths of its full size, to stay readable".
- What it did: drew it at 37% of full size, in a strip 76 pixels tall, with Ann's name in 4.4-pixel type. Five skills side by side are already down to 73%. With eight unlinked skills, the zoom buttons cover the last one. With the 30 that a class may have, all unlinked, it's at 12% in a strip 13 pixels tall, and the zoom buttons are mostly cut off. The list beside the diagram stays right.

**2. "Needs help" goes away while she's still missing, once her skill has gained a prerequisite.**
- Input: at the usual pace, C rests on B, and B on A. Ann chooses C, misses three, gets three right on her detour in B, and then does both again. Her teacher is now told that she needs help. The teacher deletes B, and Ann misses three more in C.
- Right answer: she still needs help. NOTES.md says that the teacher is told so "until she mends that skill", and she has never had an answer right in C.
- What it did: those three misses cleared it, and the overview said only that she's on a detour. The same happens if, in place of deleting a skill, the teacher gives the one that she's stuck in another prerequisite.

### For the owner to decide

I tried the gaps that README.md, NOTES.md and the claims name. These could hurt someone.
- **A teacher can act as a pupil, and follow her into another teacher's class.** I replaced Cy's password, chose the "own" one in her place, and handed it over. When she then joined another teacher's class, my session could read her answers there. README.md warns of this.
- **An open practice screen still shows an assignment that's put away,** though the ticket says that no pupil is shown one. It kept "Assignment: 1 of 2" and the due time, even on the new problem after "Next problem", until she next pressed Check. An answer that's sent again after a lost reply also gets its first reply, with the assignment in it.
- **She can finish one while it's away.** She isn't told, and her teacher sees "Done", so the record keeps changing after it's put away.
- **She can master Dividing without dividing.** 64/8 is handed back for 64 ÷ 8, but 640/80 is right. Adding a 0 to both numbers five times mastered the skill.
- **After a detour, her "fresh" problem can be the one that she missed,** whose answer she was shown. That happened on 63 of 300 returns to multiplying from 7 to 8, and on 4 of 300 from 2 to 9.

### What I tried, and found right

All of it was on the built server, over HTTP and in Chromium.
- **The largest class, with crashes:** 100 pupils, 100 assignments, and all 14 kinds at both ends of their ranges. They gave 15,000 answers, with repeats, while assignments were put away and brought back, and the server was killed three times. Every mark, total and assignment count matched a separate model. With 40 full classes, the slowest of four queries that I timed took 25 ms.
- **Strangers:** a visitor, a classmate and another teacher, including with one class's ids under another's. Also a temporary password, a disabled pupil, a demoted teacher's open page, and Back after signing out.
- **Two at once:** 20 different answers to one problem, two admins disabling each other, double clicks, and screens left open over an ended detour, a removal or a changed assignment.
- **Odd input:** answers at the limits of a 64-bit number, odd names and usernames, and due times at both clock changes and in the year 9999, in two time zones.
- **A data file cut short:** the server refuses to start, and says why.
