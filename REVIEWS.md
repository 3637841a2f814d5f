# Reviews

Each review is of the commit that it names. These of its bugs are still open:
- **The first review's 2, 4 and 5.** Of bug 4, only the multiplication with no sign is left, since · is now read as ×.
- **The second review's 4 and 5.**

The others are fixed, and the owner has settled the first review's six gaps as they stand.

## 2027-01-08, of f2a591f

Five bugs, all seen on the built server, and in Chromium where they're about the page.

### Bugs, worst first

What's drawn is given here from left to right, in Western digits. The page's text is in the right order in bugs 1 and 3, so they only show in a picture or in the positions of the characters.

**1. In an Arabic exercise, a value beside a typed digit is drawn as another number, so a right answer is marked wrong.**
- Input: an Arabic exercise with `a` from 3 to 3, the answer `2*(10+a)` and the wrong choice `2*(10*a+1)`. Its wording asks for twice the number `١{a}`. I named the blank in Arabic:

      ما ضعف ١{أ}؟

- Right: the student sees 13, as they do for `{10+a}`. NOTES.md says that `1{a}` and `{a}.5` are published, and rule 4 that an answer is marked against the question that was shown.
- Seen: it's usable, and is drawn as **31**. A student who picks 62 is told "Not quite", since 26 is marked right. The catalog, the editor's screen and the worksheet draw 31 too. Other forms go wrong in a round, on the editor's screen and on a worksheet:

| Typed, with a = 3 | Should be | Drawn |
|-|-|-|
| `{a}`, the Arabic point, an Arabic 5 | 3.5 | .53 |
| `{a}.5` | 3.5 | 5.3 |
| `{a}`, two Arabic zeros | 300 | 003 |
| An Arabic zero, the Arabic point, `{a}` | 0.3 | 30. |

**2. A homework answer that reaches the server in time is marked late if an editor is publishing.**
- Input: a student has started their homework. An editor publishes any large exercise, and just after that, before the due time, the student answers.
- Right: it's on time. NOTES.md says "An answer is on time if the server gets it by the due time".
- Seen: with the exercise LARGEST of test/largest.py, which takes a second to publish, 12 of 12 answers sent 0.5 s early were late. With one that takes 5 s, so were 12 of 12 sent 4 s early. With nothing being published, none was. On the page, a right answer sent 3 s early says "Answered late", and the markbook's total is 0 for good. The server answers queries at once while it publishes.

**3. In an Arabic exercise, an equation with two Latin letters is drawn scrambled.**
- Input: an Arabic exercise whose wording has Arabic words and then `{a}x + {b} = {c}x − {d}`, with a = 7, b = 2, c = 5 and d = 4.
- Right: 7x + 2 = 5x − 4, read from the right, since NOTES.md says that an Arabic exercise reads from right to left. It does with the Arabic letter س for x, or with just one x.
- Seen: it's published, and drawn as `4 − x + 2 = 5x7`, which isn't that equation from either side. The built-in example "Equations with x on both sides" does the same once it's set to Arabic and given Arabic words. `{a} cm − {b} cm` is drawn as `cm − 2 cm 7`.

**4. A wording that shows zero to the power −1 is published, if its multiplication has no × sign.**
- Input: the wording `What is (2({a} − {b}))⁻¹?`, with a and b from 3 to 3, the answer `1`, the wrong choice `2`, and zero not allowed.
- Right: it's held back, by rule 1, and as NOTES.md says of words that "show zero to a power that isn't positive". It has no word, unknown or ratio in its sum. `(2 × ({a} − {b}))⁻¹` is held back.
- Seen: "1 usable question", and a student is dealt "What is (2(3 − 3))⁻¹?". So too for `({a} · {b} − 9)⁻¹`. It needs an answer whose own formula doesn't make that division.

**5. A good question is held back for a division by zero that it doesn't have.**
- Input: the wording `What is {a}0^-1?`, with a from 3 to 3, the answer `1` and the wrong choice `2`.
- Right: it's usable, since it shows 30^-1. NOTES.md's exception for `6 ÷ {a}.5` is only about what's divided by, and only when a is 0.
- Seen: "Wording divides by zero". `{a}0⁰` is said to have 0^0.

### For the owner to decide

README.md or NOTES.md names each of these gaps. I tried them, and they could hurt someone.
- **A typed digit runs into a value.** `2{a/b} + 1` is published as "21 + 1" when a = b = 4, and as "20.25 + 1" for 1/4 in an exercise that rounds. The tutor meant a mixed number.
- **Some divisions by zero are published,** with zero not allowed: "4/(x − 1) when x = 1", "2 divided by (3 − 3)" and "2 : (3 − 3)". The brief says that none is.
- **Practice gives homework's answers away.** With 100 published questions, 49 practice rounds showed all ten of one student's, who then got 10 of 10. That's within the daily limit.
- **The live counts show a lone student's practice.** The author saw just how that student's practice answers had gone, though joining a class promises "Your practice stays private".
- **A disabled tutor's class goes on taking members** and giving them homework. Not even an admin can close it.
- **One publishing can hold up everyone's saves** for over 5 s, with fields that are packed with powers. An ordinary exercise of 10,000 combinations took 0.2 s.

Also noticed: switching language on a worksheet goes back to sheet 1 of 10 questions, though its heading says so.

### What else was tried, and held
- 700 random exercises, in all seven kinds of number and both scripts, against a model in Python. Every count of usable questions agreed, as did 10,591 worksheet questions, with their written formulas, choices and keys. The page's checker agreed with the server's on nine-digit fractions.
- A stranger, a student, another tutor, an editor and an admin, each calling 18 exports on someone else's exercise, class, homework and round.
- Starting and answering several times at once and in two tabs, leaving and rejoining, withdrawing and deleting during homework, and then killing the server. The deepest formulas, across a restart.
- Revising in two tabs, unsaved drafts across a reload and a change of language, and publishing from a screen that's out of date.
- Due times at both of Cairo's clock changes and in the year 9999, nested fractions and powers as drawn, and printing in dark mode.

## 2027-01-08, second review, of 500a359

Five more bugs, all seen on the built server, and in Chromium where they're about the page. The code hasn't changed since the review above, so its five still stand. What's drawn is again given from left to right, in Western digits.

### Bugs, worst first

**1. Different exercises' worksheets have the same answer key.**
- Input: publish any two exercises that have three wrong choices and at least 12 usable questions, and open each one's worksheet as it first comes, which is sheet 1 with 10 questions.
- Right: one exercise's key tells a student nothing about another's. NOTES.md only asks that one *revision* always gives the same sheet.
- Seen: the key was **A A D D B D B B C B** for all seven exercises that I tried, which had from 12 to 10,000 questions, on sums, fractions, areas, discounts and equations. So a student who has had one sheet marked can get 10 of 10 on the next without reading it, and nothing warns the tutor. Sheet 2 was A B B C D C B B D B for all seven, and the sheets of 5 and of 20 matched too, wherever there were enough questions. With two wrong choices, an English and an Arabic exercise both had A A A C C B B B A A.
- Whoever fixes it should know that NOTES.md promises the same worksheets as before for a set that's already published.

**2. In an Arabic exercise, a time is drawn with its hours and minutes swapped, so a right answer is marked wrong.**
- Input: an Arabic exercise whose wording has Arabic words and then `{h}:{m}`, with h from 10 to 10, m from 12 to 12, the answer `60*h + m` and the wrong choice `60*m + h`. I named the blanks in Arabic:

      الساعة {س}:{د}

- Right: 10:12, which is how the same time is drawn when it's typed out in that question's solution. NOTES.md says that a colon in the words is only punctuation.
- Seen: it's published, and drawn as **12:10** in a round and on a worksheet. A student who picks 730 is told "Not quite".
- This is like bug 1 of the review above, but it has no typed digit, so README.md's limits don't name it. `{a},{b}` for 3,250 is drawn as 250,3, with either script's thousands mark. `{a}/{b}` for 3/4 is drawn as 4/3 in the wording, and the same value as 3/4 under All combinations, so one of those is wrong whichever way it's read.

**3. An exercise with a wide wording has no Start button, so students can't practice it.**
- Input: publish `Work out [(a + b + 152 + 147 + 160 + 155 + 149 + 158)/8]`, with a and b from 150 to 159, that formula as the answer, and the wrong choice `a + b`. Or publish `{a} + {b} = ` followed by a line to write on, of 50 underscores or 80 dots. Open Practice as a student.
- Right: its card has Start. NOTES.md says "Everyone who has an account can practice every published exercise".
- Seen: at widths of 360, 390 and 1280 pixels, the button is wholly outside the card and hidden, and the card has no scroll bar. The Tab key brings it into view, but a phone has none. A mean of six such numbers fits, and so do 30 underscores.

**4. A negative fraction can be split from its minus sign at the end of a line.**
- Input: the wording `What is the opposite of {-a/4}?`, with a from 3 to 3, the answer `a/4`, the wrong choice `-a/4` and negatives allowed. Open a round on a phone.
- Right: −3/4 stays in one piece, since it's one value.
- Seen: at widths from 354 to 390 pixels, the first line is "What is the opposite of −", which reads as a dash, and the second is "3/4?". The opposite of that is the wrong choice. Which widths do it depends on the wording and the font.

**5. On the Arabic page, an editor is shown other formulas in the list of what a revision changes.**
- Input: a published English exercise with `a` from 1 to 9, the answer `20 + a` and the wrong choice `10 - a`. Its tutor changes the answer to `20 - a`, and sends that for review. An editor opens it with the page in Arabic.
- Right: `20 - a`, `10 - a` and `1 ≤ a ≤ 9`, as the Formulas tab has them on the same screen.
- Seen: **`a - 20`**, **`a - 10`** and `a ≤ 9 ≥ 1`. That list is open, just under the button that publishes, and the editor's job is to judge the formulas.

### Also noticed
- A blank's range ignores Arabic digits, even on the Arabic page, so typing ١٢ leaves it empty. That was in a Chromium set to English, and I didn't try one set to Arabic. A homework's number of questions takes them.
- A screen reader is given the mixed number 2¼ as "2", "1", "/", "4", with nothing to say where the whole number ends. I read Chromium's accessibility tree, and didn't listen to one.

I found no new gap for the owner to decide among those that README.md and NOTES.md name.

### What else was tried, and held
- An upgrade from the build of 68905f3, which is before homework and rounding. Its 27 exercises had the same worksheets, rounds, history and catalog afterward.
- Accounts: inviting twice, inviting an address that's taken or in other capitals, an ended link, disabling and enabling, two admins demoting each other at once 20 times, and ADMIN_EMAIL naming a student.
- Rounds on the page: Back and Forward between homework and practice, answering by keyboard, picking again while offline, and a session that ends during a question.
- Writing: Back after a save, adding and removing rows, an example over a restored draft, another tutor signing in to the same browser, and two tabs that edit and remove the same row, or each add a fifth wrong choice.
- Odd sizes and dates in Set homework, odd worksheet addresses, and the printed layout of sheets and keys in both scripts.
- Size: with 1,000 published exercises and 150 homeworks, Practice opened in about 2 s, and the other lists in under 1 s. The live check of 10,000 combinations held the page for 0.5 s, or 3.5 s for test/largest.py's exercise.

I didn't try `stet release`, backups or a real mail relay.
