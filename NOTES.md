# Notes

## Rules that must always hold
**Questions.** Rules 1 to 3 are judged when a set is published.
1. No published question divides by zero, in its wording, its choices or its explanations.
2. No published question has two choices of equal value. 2/4 and 1/2 are equal, and so are two choices that are rounded to the same number.
3. What's published is every usable question of the very revision that the editor read, and nothing else.

**Marking**

4. An answer is marked against the very question that the student was shown, whatever has happened to the exercise since.
5. A question is answered once, and neither it nor the answer ever changes.
6. A student can't find out which choice is right until they've answered. This is about each copy of a question, since they may meet it in two rounds.

**People**

7. Anyone can join, as a *student*. A student practices published exercises, and never sees their templates.
8. Nobody answers another person's rounds. Nobody sees them either, not even an admin, except as rule 15 allows.
9. A *tutor* can also write exercises, and sees only their own. Only its author changes or deletes an exercise.
10. An *editor* can also read every exercise, and publish, send back or withdraw one. Nobody publishes their own.
11. An *admin* can also invite people, give roles and disable accounts.

**What's shown.** These are judged when a set is published too.

12. Unless its tutor allows zero, no published question has a zero filled into its wording.
13. No published question shows two values run together, except as a mixed number.

**Saved data**

14. The exercises, rounds and marks that an earlier release saved open as before, and a published set keeps its worksheets' keys.

**Homework**

15. Apart from the nameless counts, a student's homework answers and marks are seen only by them and, while they're a member, by that class's tutor. Their practice stays private.
16. A student has at most one round for a homework, dealt from the revision that was set.
17. The markbook always agrees with the marks that the student was shown.
18. Only its tutor runs a class or sees its code, members and markbook, and not while they're demoted to student. Members never see one another.

**Rounding**

19. A rounded choice is never more than half of its last place away from its formula's exact value.

**Reading**

20. A student sees the numbers, order and grouping that their answer is marked against.

**Worksheets**

21. No other worksheet gives away a newly published exercise's keys, whether it's of another exercise, copy, revision, number or size.

## Other rules
**Writing**
- In wording, a solution or feedback, `{a * b}` shows a value, and `[a/b + 1]` shows the formula with its numbers.
- Outside those, / or ÷ has to come before a letter, as in km/h, or before a value in braces, which may not be zero. A colon there is only punctuation.
- What's divided by is the one value that follows the sign. So when a is 0, `6 ÷ {a}.5` and `6 ÷ {a}{b/4}` are said to divide by zero, which `{a + 0.5}` and `{a + b/4}` avoid.
- A negative number or a fraction gets brackets under a typed power, or after / or ^. A negative one also gets them after + − × ÷ * or ·.
- A longer formula in square brackets gets round ones just where a typed sign or power beside it, or a typed digit, letter or bracket that touches it, would change its meaning. Those that the tutor typed aren't doubled. * and · count as ×, and √, ±, % and ° are signs, but a colon and ! are only punctuation. A combination is judged by what it then shows.
- A longer formula that begins with a negative number gets no brackets after + or ×, as in "9 + −2 + 1". `[-b]` does get them, since it shows only a negative number.
- A typed digit or letter only touches a formula if there's no space between them. A digit before a single number or fraction is taken as part of it, so `2[a]` and `2[a/b]` get no brackets unless they'd start with a minus sign.
- Two values, in braces or square brackets, *touch* if between them there's nothing, only spaces, or only a decimal point (. or ٫). Marks that don't show are ignored. A line break keeps them apart, and so does a point with a space beside it. A typed digit isn't a value, so `1{a}` and `{a}.5` are published.
- A *mixed number* is a whole number, which may be negative, and then one stacked fraction with no minus sign anywhere in it, with no point between them. That goes by what's drawn, so a part that's in brackets or is written as a decimal doesn't make one.
- A formula has + − × ÷ / ^ and brackets, and a colon means ÷. A slash makes a fraction, and binds tighter than ÷. "2a" is refused. Digits and names may be Arabic.
- An exercise has up to 6 blanks and 10,000 combinations, and 1 to 5 wrong choices. A formula may be 16 steps deep, and a range's ends have up to five digits. There's no tighter limit on the work of checking one.
- "Allow zero in the question" is off for a new exercise, and on for one that was saved before there was such a setting. A copy has its original's.

**Arabic exercises**
- One reads from right to left with Arabic-Indic digits, whatever the page's language is.
- Digits run from left to right if they touch, or have only one point, comma, thousands mark, colon or slash between them, whether they're typed or filled in. A space that doesn't break counts as a thousands mark, and marks that don't show are ignored. A minus sign stands on a number's right, and a power on its left.
- Numbers, letters, signs and brackets follow one another from right to left, whether an unknown is x or س. Only Latin words run from left to right, and Greek counts as Latin.
- A word takes in a small power, a subscript, or a slash between letters, as cm² and km/h do. So x² and x/y are words too, and run from left to right, unlike س² and س/ص. Words with only spaces between them run together as a phrase, which a hyphen or other punctuation ends. A lone letter isn't part of one, apart from "a" between two words.

**Rounding**
- A tutor asks for fractions, decimals, whole numbers, or choices that are rounded to 0, 1, 2 or 3 decimal places. A copy has its original's setting, and changing it makes a new revision.
- Each formula is worked out exactly, and its choice is then rounded once, with a half going away from zero. Rounding isn't a step, so the result may have over nine digits.
- A rounded choice always shows that many places, as in 2.50, and then its unit. Zero has no minus sign.
- Only the choices are rounded. Conditions go by exact values, and the wording, solution and feedback are written as they are for decimals. The tutor says in the wording how to round.
- The live check puts ≈ in place of = between a formula and a choice that rounding has changed.

**Checking.** A combination is also held back, for the first reason that's found, if:
- it fails one of the tutor's conditions;
- any step needs over nine digits above or below a fraction's line, or is 0^0, or has an exponent that isn't whole;
- two values touch in its wording, its solution or any feedback, and don't show a mixed number. That isn't a typo, and it's the reason even if that field also divides by zero, unless that leaves a value in braces with nothing to show;
- its words or its unit show zero to a power that isn't positive, as `{a}^{b}` or `{a}⁻¹` can, or divide by zero with any sign, such as ➗;
- two choices differ, but are rounded to the same number;
- a choice is negative before any rounding, unless the tutor allows that, or isn't whole or a decimal of up to three places when they've asked for one;
- zero isn't allowed, and its wording has a value in braces that is 0, or a blank that is 0 in square brackets. Typed digits, choices, solutions and feedback don't count, and this is only the reason if none of those above is;
- it reads the same as an earlier usable question, or as any combination that meets the conditions and has a different exact answer, even one that's held back or whose answer rounds to the same choice. One whose answer can't be worked out, or is too large, doesn't count.

**Publishing**
- A draft is saved even with typos, but needs a usable question to be sent for review.
- Changing an exercise makes it a draft again, and takes it out of the queue. The published revision stays until another replaces it.
- A published set keeps its combinations when the checker gets stricter, and still gives rounds and the same worksheets. It's bracketed and drawn by today's rules. A question that's already dealt keeps its text, and is drawn by today's rules too.
- A withdrawn revision may be published again under the same number. If the checker has got stricter meanwhile, its set and its worksheets change.
- An editor only sends back or withdraws the revision that they read.
- Sending back or withdrawing needs a note, which stays until the exercise is published.
- A published exercise has to be withdrawn before it's deleted, even if it has been revised since. Students keep their rounds.
- The counts of what students pick, and the worksheets, are for the published revision only. A revision always gives the same sheet for the same number and size, and all three are printed on the sheet and on its key.
- A set that was published while exercises shared their keys keeps its sheets and keys until the exercise is next published, even as the same revision. Until then its worksheet screen, but not the printout, says that other exercises may share the key, and how to renew it.

**Practicing**
- A practice round has ten different questions, or all that there are, with the choices shuffled.
- Everyone who has an account can practice every published exercise, and may meet a question in two rounds.
- From 360 pixels wide, every card shows its button, and a round keeps its choices within the screen's width. Words that are too wide wrap, and a fraction that's too wide scrolls sideways.
- A round can be finished after its exercise is withdrawn or revised, and is marked as it was dealt.
- A tutor sees how often each choice is picked, but not by whom. The counts are live, even if just one student is practicing.
- A student's history has all their rounds, and a tutor's list all their exercises, however many there are.
- An account can start 100 practice rounds in 24 hours, and homework doesn't count. Rounds are kept for good, with no limit on the memory that they take.

**Classes**
- A tutor, editor or admin makes, renames and deletes their own classes. A name has up to 100 characters, as a person's does.
- A class has a random code of eight capitals and digits, with no I, O, 0 or 1. It can be typed in small letters, and spaces around it are ignored. A replaced code is refused just as a made-up one is.
- Anyone but its tutor can join by the code, up to 200 members. They're first shown the class, its tutor and what the tutor will see. Joining again changes nothing.
- A member can leave or be removed, and can rejoin with the current code. Meanwhile the tutor sees nothing of them, and they can't start its homework. Rejoining brings back all their marks, even for answers that they gave while away.
- Deleting a class cancels all of its homework.
- A class goes on while its tutor is demoted or disabled. People can still join it and do its homework, and nobody sees its markbook meanwhile.

**Homework**
- It's 1 to 30 questions of anyone's published exercise, but no more than that has, and is due at a time in the future. Times are typed and shown in each device's own zone. Once it's set, it can only be cancelled.
- Every member gets it, even one who joins after it's due. Their home screen begins with what's unfinished, earliest due first.
- Starting it again returns to the same round. A started round is kept and can be finished, whatever happens to the homework, the class or the exercise.
- An answer is on time if the server gets it by the due time. A later one is marked, and the student and the tutor both see that it's late.
- Withdrawing an exercise withdraws all the homework that has been set from it, of any revision, for good. A member who hadn't started sees why until it's cancelled, and isn't told that it's overdue.
- A class's tutor and members are only told that an editor withdrew their exercise. The editor's note is for its author, and may quote formulas.
- A homework round counts in its student's progress, and in the author's counts for its revision. The catalog's Continue and Best are only for practice.
- A student's history gives the class's current name while they're a member, and otherwise the name that it had when they started the round.

**The markbook**
- It has a row for each member, by name, and a column for each homework that isn't cancelled, by due time. A column's heading has the title, and then the due time on a new line.
- A cell says how many are answered out of the questions set, as in "5 of 6 answered". A round with no answers yet counts as started.
- A row's total is those right on time, out of all the questions set, even those that aren't due yet. Withdrawn homework is left out of both.
- A mistake is one of the exercise's wrong choices, and late answers count too. The commonest come first, and a tie is in the author's order. The example is a question that a current member got wrong in that way.
