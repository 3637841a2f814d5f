# Notes

## Rules that must always hold
**Questions.** These are judged when a set is published.
1. No published question divides by zero, in its wording, its choices or its explanations.
2. No published question has two choices of equal value. 2/4 and 1/2 are equal, and so are two choices that are rounded to the same number.
3. What's published is every usable question of the very revision that the editor read, and nothing else.
4. Unless its tutor allows zero, no published question has a zero filled into its wording.
5. No published question shows two values run together, except as a mixed number.

**Marking**

6. A student sees the numbers, order and grouping that their answer is marked against. It's marked against that very question, whatever has happened to the exercise since.
7. A rounded choice is never more than half of its last place away from its formula's exact value.
8. A question is answered once, and neither it nor the answer ever changes.
9. A student can't find out which choice is right until they've answered. This is about each copy of a question, since they may meet it in two rounds.

**People**

10. Anyone can join, as a *student*. A student practices any published exercise, and never sees its template.
11. A *tutor* can also write exercises, and sees only their own. Only its author changes or deletes an exercise.
12. An *editor* can also read every exercise, and publish, send back or withdraw one. Nobody publishes their own.
13. An *admin* can also invite people, give roles and disable accounts, even another admin's.
14. Nobody answers another person's rounds, or sees them, not even an admin. The only exceptions are the nameless counts, and that a class's tutor sees its homework while the student is a member.

**Homework**

15. A student has at most one round for a homework, dealt from the revision that was set.
16. The markbook always agrees with the marks that the student was shown.
17. Only its tutor runs a class or sees its code, members and markbook, and not while they're demoted to student. Members never see one another.

**Worksheets and saved data**

18. No other worksheet gives away a newly published exercise's keys, whether it's of another exercise, copy, revision, number or size.
19. The exercises, rounds and marks that an earlier release saved open as before. Until its exercise is next published or withdrawn, a set keeps its combinations, gives rounds, and gives the same worksheet and key for the same number and size.

## Other rules
**Writing**
- A formula has + − × ÷ / ^ and brackets, and a colon means ÷. A slash makes a fraction, and binds tighter than ÷. "2a" is refused. Digits and names may be Arabic.
- A formula may be 16 steps deep, a range's ends have up to five digits, and an exercise needs a wrong choice.
- A wording, a solution and feedback can all have values, in braces or square brackets. Among their words, / or ÷ has to come before a letter, as in km/h, or before one value in braces, which is what it divides by. ➗ may come before anything, and a colon is only punctuation.
- Two values *touch* if between them there's nothing, only spaces, or only a decimal point (. or ٫). Marks that don't show are ignored. A line break keeps them apart, and so does a point with a space beside it. A typed digit isn't a value, so `1{a}` and `{a}.5` are published.
- A *mixed number* is a whole number, which may be negative, and then one stacked fraction with no minus sign anywhere in it, with no point between them. That goes by what's drawn, so a part that's in brackets or is written as a decimal doesn't make one.
- "Allow zero in the question" is off for a new exercise, and on for one that's older than the setting. A copy has all of its original's settings.

**Brackets**
- A negative number or a fraction gets brackets under a typed power, or after / or ^. A negative one also gets them after + − × ÷ * or ·, but not after ±, ➗, an en dash or the dot ⋅.
- A longer formula in square brackets gets round ones just where a typed sign or power beside it, or a digit, letter or bracket that touches it with no space, would change its meaning. So "9 + −2 + 1" has none, though `9 + [-b]` shows "9 + (−2)". Those that the tutor typed aren't doubled.
- For that, both dots and * count as ×, and √, ±, % and ° are signs, but a colon and ! are only punctuation.
- A digit before a single number or fraction is taken as part of it, so `2[a]` and `2[a/b]` get no brackets unless they'd start with a minus sign.
- A question that's already dealt keeps its text, with the brackets that it had then, but is drawn by today's rules.

**Arabic exercises**
- One reads from right to left with Arabic-Indic digits, whatever the page's language is. Numbers, letters, signs and brackets follow one another in that direction, whether an unknown is x or س. A minus sign stands on a number's right, and a power on its left.
- Digits run from left to right if they touch, or have only one point, comma, thousands mark, colon or slash between them, whether they're typed or filled in. A space that doesn't break counts as a thousands mark, and marks that don't show are ignored.
- Latin and Greek words run from left to right too. A word takes in a small power, a subscript, or a slash between letters, as cm² and km/h do. So x² and x/y are words, unlike س² and س/ص.
- Words with only spaces between them run together as a phrase, which a hyphen or other punctuation ends. A lone letter isn't part of one, apart from "a" between two words.

**Rounding**
- A tutor asks for fractions, decimals, whole numbers, or choices that are rounded to 0, 1, 2 or 3 decimal places.
- A rounded choice always shows that many places, as in 2.50, and then its unit. Zero has no minus sign. Rounding isn't a step, so the result may have over nine digits.
- Conditions go by exact values, and the wording, solution and feedback are written as they are for decimals.
- The live check puts ≈ in place of = between a formula and a choice that rounding has changed.

**Checking.** A combination is judged by what it shows, with any brackets. It's also held back, for the first reason that's found, if:
- it fails one of the tutor's conditions;
- any step needs over nine digits above or below a fraction's line, or is 0^0, or has an exponent that isn't whole;
- two values touch in its wording, its solution or any feedback, and don't show a mixed number. That isn't a typo, and it's the reason even if that field also divides by zero, unless that leaves a value in braces with nothing to show;
- its words or its unit show zero to a power that isn't positive, as `{a}^{b}` or `{a}⁻¹` can, or divide by zero with any sign, such as ➗;
- two choices differ, but are rounded to the same number;
- a choice is negative before any rounding, unless the tutor allows that, or isn't whole or a decimal of up to three places when they've asked for one;
- zero isn't allowed, and its wording has a value in braces that is 0, or a blank that is 0 in square brackets. Typed digits, choices, solutions and feedback don't count, and this is only the reason if none of those above is;
- it reads the same as an earlier usable question, or as any combination that meets the conditions and has a different exact answer, even one that's held back or whose answer rounds to the same choice. One whose answer can't be worked out, or is too large, doesn't count.

**Publishing**
- A draft is saved even with typos, but needs a usable question to be sent for review.
- Any change to an exercise makes a new revision, which is a draft, and takes it out of the queue. The published revision stays until another replaces it or it's withdrawn. A withdrawn one may be published again under the same number, and has the same worksheets unless README.md's limits say otherwise.
- An editor only sends back or withdraws the revision that they read. That needs a note, which stays until the exercise is published. It's for the author and may quote formulas, so a class is only told that an editor withdrew the exercise.
- A published exercise has to be withdrawn before it's deleted, even if it has been revised since.
- The counts of what students pick, which include homework, and the worksheets are for the published revision only.
- A worksheet and its key both show their revision, number and size, and never the warning of a shared key. The sheet after 999 is sheet 1.

**Rounds**
- A practice round has ten different questions, or all that there are, with the choices shuffled. Homework doesn't count toward the daily limit.
- A started round is kept for good and can be finished, whatever happens to its exercise, its homework or its class.
- A student's history has all their rounds, and counts homework too. The catalog's Continue and Best are only for practice.
- From 360 pixels wide, every card shows its button, and a round keeps its choices within the screen's width. Words that are too wide wrap, and a fraction that's too wide scrolls sideways.

**Classes**
- A tutor, editor or admin makes, renames and deletes their own classes. A name has up to 100 characters, as a person's does. Deleting a class cancels all of its homework.
- A class has a random code of eight capitals and digits, with no I, O, 0 or 1. It can be typed in small letters, and spaces around it are ignored. A replaced code is refused just as a made-up one is.
- Someone who enters a code is first shown the class, its tutor and what the tutor will see. Joining again changes nothing.
- A member can leave or be removed, and can rejoin with the current code. Meanwhile the tutor sees nothing of them, and they can't start its homework. Rejoining brings back all their marks, even for answers that they gave while away.
- A student's history and their round give the class's current name while they're a member, and otherwise the name that it had when they started the round.
- While its tutor is demoted or disabled, members can still do a class's homework, and nobody sees its markbook.

**Homework**
- It's 1 to 30 questions of anyone's published exercise, but no more than that has, and is due at a time in the future. Times are typed and shown in each device's own zone. A class can have any amount, and once it's set, it can only be cancelled.
- Every member gets it, even one who joins after it's due. Their home screen begins with what's unfinished, earliest due first. Starting it again returns to the same round.
- An answer is on time if the server gets it by the due time. A later one is marked, and the student and the tutor both see that it's late.
- Withdrawing an exercise withdraws all the homework that has been set from it, of any revision, for good. A member who hadn't started sees why until it's cancelled, and isn't told that it's overdue.

**The markbook**
- Its rows are by name, and it has no column for cancelled homework. A column's heading has the title, and then the due time on a new line. It doesn't update by itself while it's open.
- A cell says how many are answered out of the questions set, as in "5 of 6 answered", and links to the round. A round with no answers yet counts as started.
- A row's total is out of all the questions set, even those that aren't due yet, apart from withdrawn homework.
- A mistake is one of the exercise's wrong choices, and late answers count too. The commonest come first, and a tie is in the author's order. The example is a question that a current member got wrong in that way.
