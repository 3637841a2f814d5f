# Reviews

## 2027-01-08, of f2a591f

Five bugs, all seen on the built server, and in Chromium where they're about the page.

### Bugs, worst first

What's drawn is given here from left to right, in Western digits. The page's text is in the right order in bugs 1 and 3, so they only show in a picture or in the positions of the characters.

**1. In an Arabic exercise, a value beside a typed digit is drawn as another number, so a right answer is marked wrong.**
- Input: an Arabic exercise with `a` from 3 to 3, the answer `2*(10+a)` and the wrong choice `2*(10*a+1)`. Its wording asks for twice the number `١{a}`. I named the blank in Arabic:

      ما ضعف ١{أ}؟

- Right: the student sees 13, as they do for `{10+a}`. NOTES.md says that `1{a}` and `{a}.5` are published, and rule 4 that an answer is marked against the question that was shown.
- Seen: it's usable, and is drawn as **31**. A student who picks 62 is told "Not quite", since 26 is marked right. The catalog, the editor's screen and the worksheet draw 31 too. Other forms go wrong in a round, on the editor's screen and on a worksheet:

| Typed, with a = 3 | Should be | Drawn |
|-|-|-|
| `{a}`, the Arabic point, an Arabic 5 | 3.5 | .53 |
| `{a}.5` | 3.5 | 5.3 |
| `{a}`, two Arabic zeros | 300 | 003 |
| An Arabic zero, the Arabic point, `{a}` | 0.3 | 30. |

**2. A homework answer that reaches the server in time is marked late if an editor is publishing.**
- Input: a student has started their homework. An editor publishes any large exercise, and just after that, before the due time, the student answers.
- Right: it's on time. NOTES.md says "An answer is on time if the server gets it by the due time".
- Seen: with the exercise LARGEST of test/largest.py, which takes a second to publish, 12 of 12 answers sent 0.5 s early were late. With one that takes 5 s, so were 12 of 12 sent 4 s early. With nothing being published, none was. On the page, a right answer sent 3 s early says "Answered late", and the markbook's total is 0 for good. The server answers queries at once while it publishes.

**3. In an Arabic exercise, an equation with two Latin letters is drawn scrambled.**
- Input: an Arabic exercise whose wording has Arabic words and then `{a}x + {b} = {c}x − {d}`, with a = 7, b = 2, c = 5 and d = 4.
- Right: 7x + 2 = 5x − 4, read from the right, since NOTES.md says that an Arabic exercise reads from right to left. It does with the Arabic letter س for x, or with just one x.
- Seen: it's published, and drawn as `4 − x + 2 = 5x7`, which isn't that equation from either side. The built-in example "Equations with x on both sides" does the same once it's set to Arabic and given Arabic words. `{a} cm − {b} cm` is drawn as `cm − 2 cm 7`.

**4. A wording that shows zero to the power −1 is published, if its multiplication has no × sign.**
- Input: the wording `What is (2({a} − {b}))⁻¹?`, with a and b from 3 to 3, the answer `1`, the wrong choice `2`, and zero not allowed.
- Right: it's held back, by rule 1, and as NOTES.md says of words that "show zero to a power that isn't positive". It has no word, unknown or ratio in its sum. `(2 × ({a} − {b}))⁻¹` is held back.
- Seen: "1 usable question", and a student is dealt "What is (2(3 − 3))⁻¹?". So too for `({a} · {b} − 9)⁻¹`. It needs an answer whose own formula doesn't make that division.

**5. A good question is held back for a division by zero that it doesn't have.**
- Input: the wording `What is {a}0^-1?`, with a from 3 to 3, the answer `1` and the wrong choice `2`.
- Right: it's usable, since it shows 30^-1. NOTES.md's exception for `6 ÷ {a}.5` is only about what's divided by, and only when a is 0.
- Seen: "Wording divides by zero". `{a}0⁰` is said to have 0^0.

### For the owner to decide

README.md or NOTES.md names each of these gaps. I tried them, and they could hurt someone.
- **A typed digit runs into a value.** `2{a/b} + 1` is published as "21 + 1" when a = b = 4, and as "20.25 + 1" for 1/4 in an exercise that rounds. The tutor meant a mixed number.
- **Some divisions by zero are published,** with zero not allowed: "4/(x − 1) when x = 1", "2 divided by (3 − 3)" and "2 : (3 − 3)". The brief says that none is.
- **Practice gives homework's answers away.** With 100 published questions, 49 practice rounds showed all ten of one student's, who then got 10 of 10. That's within the daily limit.
- **The live counts show a lone student's practice.** The author saw just how that student's practice answers had gone, though joining a class promises "Your practice stays private".
- **A disabled tutor's class goes on taking members** and giving them homework. Not even an admin can close it.
- **One publishing can hold up everyone's saves** for over 5 s, with fields that are packed with powers. An ordinary exercise of 10,000 combinations took 0.2 s.

Also noticed: switching language on a worksheet goes back to sheet 1 of 10 questions, though its heading says so.

### What else was tried, and held
- 700 random exercises, in all seven kinds of number and both scripts, against a model in Python. Every count of usable questions agreed, as did 10,591 worksheet questions, with their written formulas, choices and keys. The page's checker agreed with the server's on nine-digit fractions.
- A stranger, a student, another tutor, an editor and an admin, each calling 18 exports on someone else's exercise, class, homework and round.
- Starting and answering several times at once and in two tabs, leaving and rejoining, withdrawing and deleting during homework, and then killing the server. The deepest formulas, across a restart.
- Revising in two tabs, unsaved drafts across a reload and a change of language, and publishing from a screen that's out of date.
- Due times at both of Cairo's clock changes and in the year 9999, nested fractions and powers as drawn, and printing in dark mode.
