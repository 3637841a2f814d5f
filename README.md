# Masael

Masael (مسائل, "problems") turns one math exercise into many practice questions. A tutor writes the wording, gives each blank a range, and writes formulas for the answer and for common mistakes. As they type, every combination is tried with exact fractions, and each bad one is held back with its reason. An editor publishes the rest. Students answer rounds of questions, are told what each mistake was, and follow their progress. Tutors see which mistakes are made, and can print worksheets. They can also set homework for a class, and read its markbook. It's in English and Arabic.

    ADMIN_EMAIL=you@example.com ADMIN_PASSWORD=… stet run --watch    # http://127.0.0.1:8081
    stet prove && stet test --scripts                                # needs Node 22.15, Python 3.9 and Chromium

Sign in as the admin, and invite a tutor from People. `stet run` prints the mail. As the tutor, choose New exercise, start from an example, save it and send it for review. The admin or an editor can then publish it. Admins can demote or disable each other.

For money, speeds or percentages, set "Every choice has to be" to one of the rounded kinds, and say in the wording how to round. A combination is held back if two of its choices round to the same number.

**In an Arabic exercise, put spaces around a ratio's colon.** A colon can't tell a time from a ratio, so `{a}:{b}` runs from left to right as 10:12 does, and only `{a} : {b}` reads from the right. **Check the ratios that are already published.** One with no spaces used to read from the right, and is now drawn the other way round, even in a round that's already dealt and on a worksheet that's printed again. Add the spaces, and have that revision published.

For homework, the tutor makes a class under Classes and gives out its code, and students join there. Set homework then puts a round at the top of each member's first screen. The class's Markbook tab shows how they did, with a link to each round, and each homework lists its mistakes.

**Homework isn't an exam.** A student may meet the same question in practice, and be shown its answer there.

NOTES.md has the rules. share/ is the checker, which both the page and the server run, so start reading at share/checker.stet. src/ is the server, with its data in state.stet and its permissions in access.stet. site/ is the page.

## What's proved, and what's only tested

The numbers are those of the rules in NOTES.md. share/verdict.stet says what a good question and a true reason are, src/promises.stet what a student can count on, and src/privacy.stet what no reply gives away. A *value* is what a formula in braces or square brackets shows, and a *query* is a request that only reads. REVIEWS.md has the known bugs, which are all in parts that aren't proved.

| Rule | Proved | Only tested |
|-|-|-|
| 1 | No formula in a published question divides by zero, whether it gives a choice or is shown in the wording or an explanation. A value that follows / or ÷ among the words isn't zero. Any other power or division that the app finds in the words or the unit, and can work out, doesn't divide by zero either. | Finding those powers and divisions, such as `{a}⁻¹`, which misses some. Refusing a typed division, such as 5/0. |
| 2 | Each choice is worked out as exactly its formula's value, and no two are equal. Once it's written out, in either script, each still reads as that value, unless it's rounded as row 19 says. Rounded or not, no two are written the same or read as equal numbers. | How the page draws them. |
| 3 | Every combination is tried once. One is only held back for a reason that's true of the exercise as the app has read it, and all the others are published. A published one meets the tutor's conditions, has the kind of number they asked for, and is neither repeated nor ambiguous. | Which reason is given if several are true. That a step of over nine digits always holds one back. Telling whether two wordings look the same. |
| 3 | What's published is the usable set of the submitted revision, which is the one that the editor's request names. Publishing is only refused if that isn't waiting, has no usable question, or isn't theirs to publish. | That the request names the revision on the editor's screen. |
| 4 | Each question in a round is made from one combination in the published set, or for homework in the copy of it that was kept. The values in its wording, choices, solution and feedback are all for those numbers. Just one choice is right, and it has the answer's value, with any rounding. | Writing out a formula that's in square brackets. That a round can be started, and has ten different questions. The catalog's samples, and that worksheets and their keys are dealt the same way. |
| 4, 5 | A question that has been dealt never changes, and nor does its answer. A student is sent that question, with its choices in order, and just their first pick of one of them is accepted. The saved mark, the mark that's sent, the round's score and the one in their history agree. Their history has every one of their rounds. | That the page sends the choice that was pressed, and draws those marks. The history's order, its totals over several rounds, and the counts that tutors see. |
| 6 | No query's reply or refusal, even to a class's tutor, depends on which choice of an unanswered question is right, or on its explanations. A refused answer gives nothing away either, and nor does an answer to another question. | That the shuffle is even, and fresh for each round. That starting a round gives no explanation away. |
| 7, 9 | Only its author changes or deletes an exercise's content. A tutor's list has all of their own, and no others. No other query of a student's or a tutor's depends on someone else's exercise, apart from its published copy. | That the published copy's formulas stay hidden, and that a refused change tells nothing. |
| 8 | A query can look inside a round, a question or an answer only for its own student, or as row 15 says. Nobody saves one in another's name. | That the counts which tutors see are all that anyone else learns. |
| 10, 11 | Only an editor or an admin publishes or withdraws, and nobody publishes their own. An exercise isn't deleted while any revision of it is published. Sending one back works just when an editor who isn't its author names the revision that's waiting. | Who may send an exercise for review, that sending it back saves the note, and all that admins do to accounts. |
| 12 | Unless its tutor allows zero, no value in braces in a published wording is 0, and nor is a blank in square brackets. That's only given as the reason if the combination has no other flaw of its own. | That the setting is off for a new exercise, on for an older one, and shown to the editor. |
| 13 | Wherever two values touch in a published wording, solution or feedback, they show a mixed number. This doesn't cover a typed digit beside a value, so `2{a/b}` can show 21. A combination is only held back for this if it's true of the field that's named. | Telling from the words between two values whether they touch, and from how they're drawn whether they're a mixed number. |
| 14 | Nothing. | That the first release's data, in test/first_release, opens as before, and that its published set still gives rounds, homework and the same worksheet. That the later data in test/shared_keys keeps its sheets, their keys and its dealt questions. That an exercise which doesn't round deals the same questions as before. |
| 15 | The only other way into a round is for the tutor of its homework's class, while they have a tutor's role, its student is a member and the homework isn't cancelled. That opens the one round that was dealt for that homework, and never practice. The tutor is sent that round just as its student is. | That no reply gives away anything else of a student's, such as whether they practice. That another tutor's formulas stay hidden. |
| 16 | No student has two rounds for one homework. Only a member starts one, and not once it's withdrawn or cancelled. It's of the revision that was published when the homework was set. Homework is set just when its tutor picks a published exercise with enough questions, and a future time. Withdrawing an exercise withdraws all of its homework, for good. | That a member can start it, gets as many different questions as were set, and returns to the same round. The list on their first screen, and the daily limit. |
| 17 | The markbook has a row for each member and a column for each homework, by due time, and no others. A cell is empty just when there's no round, and otherwise counts the very marks that its student is sent. A row's total adds up those right on time, apart from withdrawn homework. An answer is late just when the time that the server puts on it is after the due time. | That this time is when the answer arrived. It can be seconds later while an exercise is being published. What the cells and totals are out of, the rows' names and order, that no row or column comes twice, and the list of mistakes. |
| 18 | Only its tutor, while they have a tutor's role, changes or deletes a class, or sets or cancels its homework. Anyone else who asks for its code and members, its homework list, its markbook or its mistakes is refused. People only join by themselves, never their own class, and never past 200. Only they or the tutor can take them out. | That joining needs the current code, and that no other reply gives a class away, such as who else is in it. |
| 19 | In either script, a rounded choice reads as its formula's exact value rounded once, with a half going away from zero, and is at most half of its last place from that value. It shows just that many places and then its unit, and zero has no minus sign. Conditions and the rule on negatives go by exact values, and no value in a wording, solution or feedback is rounded. | How many places each setting stands for, and that the three older ones don't round. That the other values are written as they are for decimals. That the live check, the editor's screen and worksheets show the same rounded choices. |
| 20 | Only what row 4 says of the values. | That a number or a formula gets brackets just where what's typed beside it would be misread. Where each character of an Arabic exercise is drawn, which test/drawing.py measures in Chromium. That a wide exercise can be started and read on a phone. |
| 21 | Every set that this build publishes is marked as having keys of its own. | That its keys are then unrelated to any other sheet's, and stay the same. That an older set keeps its keys, and its screen has the warning. |

Where the proofs stop:
- They're about calls that return, and say nothing of panics or timing. They rely on Stet's store, and on sign-in finding the right user.
- They start from the exercise as the app has read it. Reading the formulas, conditions and words out of what the tutor typed is only tested.
- They end at what the server sends, and nothing about the page is proved.
- They're about this build's changes. The marks are proved to agree, and a student to have one round for a homework, for data that began empty and had only such changes. Nothing checks again the rows that another build saved, such as a published set.
- A value and the typed digits beside it are taken for two numbers. So a good question can be held back as dividing by zero, such as `6 ÷ {a}.5` when a is 0, or `{a}0^-1`.
- The claims on a history and a tutor's list are about one that's sent. That it isn't refused is only tested.
- Each copy of a set that's kept for homework is proved to be what was published. That the copy is still there, under its own revision, is checked each time that a round is dealt from it.
- Rows 6, 7 and 9 cover the queries that src/privacy.stet lists by hand. test/queries.py fails if it leaves out one that's handed the saved data. The admins' list of accounts isn't among them.
- The shuffle comes from an ordinary generator with a secret 63-bit seed, and not from a cryptographic one. That suits practice and homework, but not an exam. A worksheet's seed is a hash of its exercise's id and what its heading says. That isn't a secret, so someone who has this source code could work out a key.
- That only an admin sets someone else's name is checked at run time, on every change. So are the proved rules in `State.rules`, apart from the last three.

The app can't tell whether a formula answers its wording. It can't read a division that's in words, in algebra or in a ratio, so it holds back every wording that has a zero filled in, unless the tutor ticks "Allow zero in the question". Such a division by zero still gets through if they do, if they type the 0 themselves, or if no zero is shown, as in "4/(x − 1) when x = 1". It also misses one under a typed power if a multiplication there has no sign and no formula in square brackets, as in `(2({a} − {b}))⁻¹`. Nor can the app tell if the choices themselves give the answer away. That's the editor's job.

Rules 1 to 3, 12 and 13 are judged when a set is published. One that's already published keeps its combinations when the checker gets stricter, and still gives rounds and the same worksheets. It does get today's brackets, so an older `[a-b]⁻¹` can now show (3 − 3)⁻¹. Its exercise's Check tab shows what would be held back today. To renew it, its tutor revises it and sends it for review, and an editor publishes it. That's also when to untick "Allow zero in the question", which is on for every exercise that's older than the setting. Withdrawing and publishing the same revision renews it too, but then its worksheets change and their headings don't.

Sets that were published before each had its own worksheet keys still share theirs, since those may be on paper. Their worksheet screen says so. Publishing a new revision renews the keys, even if only its title has changed. So does withdrawing and publishing the same revision, but then the new sheets have the old ones' headings.

Publishing runs the checker inside its transaction, so other saves wait. The one that test/largest.py publishes, with 10,000 combinations, takes about a second. One that also has every field packed with formulas can reach a request's limit of 10 seconds, and is then refused. Sending an exercise for review holds up no saves.

A class can have any amount of homework, and its markbook is counted afresh each time that it's opened. For 200 members who have each finished 20 homeworks of 30 questions, that takes about a tenth of a second. It doesn't update by itself while it's open.

The Arabic hasn't been read by a native speaker, and mail is in English.

## Stet's parts
The page uses the look, data_table, diff_view, icons, and the combobox, dialog, menus, tabs and toasts. It leaves out code_view, whose editor is for lines of source code, since a formula is one line and may run from right to left. It leaves out panes, since the form and its check scroll with the page. The bars and the stacked fractions are drawn by hand, as there's no part for those.

## Putting it online
Stet's pages are experimental, and `stet doc KNOWN.pages` lists their known bugs.

For a hosting service, run `stet release --verify --target x86_64-linux-gnu` and then `stet deploy docker`, which adds a Dockerfile and out/backup. Ship everything in out/, and give it these settings. `stet doc DEPLOY BACKUPS` has the rest.
- HOST=0.0.0.0 serves other machines, and PORT is 8080 by default. HOSTS lists the names that people call it by, separated by commas, such as notes.example.com or a router's nas.lan or nas.fritz.box. The server refuses any other, apart from an address or a local name such as localhost.
- STET_BEHIND_PROXY=https says that a proxy in front of it handles TLS. With no proxy, as on a local network, set it to `none`. Passwords and cookies then travel unencrypted.
- DATA is the folder that it saves in, which has to be on a disk that lasts. After the first start, set DATA_THERE=1, so that it won't start empty if that disk is missing. Back it up with `out/backup --from FOLDER --to NEW_FOLDER`, and never with cp. Do that before an upgrade too, since a release from before "Allow zero in the question" can't read an exercise that a later one has saved, one from before homework won't start on data that has classes or homework, one from before rounding won't start once an exercise that rounds has been saved, and one from before worksheets had their own keys won't start once an exercise has been published.
- ADMIN_EMAIL and ADMIN_PASSWORD add an admin. Use an address that's yours, since its mail can reset the password. If no admin can sign in, a new address adds another.
- SMTP is the mail relay's HOST:PORT, and SMTP_LOGIN is user:password@HOST if it needs a login. MAIL_FROM is the sender's address, and SITE_URL is where a mail's links lead.
