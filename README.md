# Masael

Masael (مسائل, "problems") is a web app that turns one math exercise into many practice questions. A tutor writes the wording, gives each blank a range, and writes formulas for the answer and for common mistakes. The app tries every combination of numbers with exact fractions, and holds back each bad one with its reason. An editor publishes the rest. Students answer them, and are told what each mistake was. It works in English and Arabic.

## From an exercise to a marked answer

Nobody publishes their own exercise, so you'll play an admin, a tutor and a student in turn. To change who you are, press your name at the top and choose Sign out.

1. Start the server from this folder, and wait until it says that it's listening. It saves in data/. It sends no mail, but prints it in lines that are marked `mail:`.

       ADMIN_EMAIL=admin@example.com ADMIN_PASSWORD=a-password stet run

2. Open http://127.0.0.1:8080, and sign in with that address and password. Under People, invite `Tarek` at `tarek@example.com` with the role Tutor. Then sign out.
3. Open the link that the server has printed, choose a password, and sign in as Tarek. Under My exercises, press New exercise, and fill in these fields. Braces show a value, and square brackets write out a formula with its numbers.

   | Field | What to type |
   |-|-|
   | Title | `Sharing bread` |
   | Wording | `Share {a} loaves among {b} people. How many does each get?` |
   | Blanks | `a` from `4` to `9`, and `b` from `0` to `3` |
   | Answer | `a / b` |
   | Worked solution | `[a ÷ b] = {a / b}` |
   | Wrong choice 1 | `a * b` |
   | Feedback 1 | `You multiplied.` |
   | Wrong choice 2 | `a - b` |
   | Feedback 2 | `You subtracted.` |

4. The check beside the form says "11 usable questions" and "24 combinations tried, 13 held back". Six of those divide by zero, and seven have two equal choices. Press Save draft and then Send for review, and sign out.
5. Sign in as the admin. Under Review, press Read and then "Publish 11 questions", and sign out.
6. Press Create an account, and join as `Salma` at `salma@example.com`, with the code that the server then prints. Under Practice, press Start.
7. You're asked ten questions such as "Share 5 loaves among 2 people. How many does each get?", whose choices are 5/2, 10 and 3. Pick the product of your two numbers, and press Check my answer. The page says "Not quite. You multiplied.", and shows the right choice and the worked solution.

## What else it does

- **Choices can be rounded,** for money, speeds or percentages. Set "Every choice has to be" to a rounded kind, and say in the wording how to round.
- **A published exercise has worksheets** to print, each with its key. Its Results tab shows how often each choice is picked.
- **A tutor can set homework.** They make a class under Classes and give out its code, and students join there. The Markbook tab shows how each member did, and each homework lists its mistakes.

## What's proved, and what's only tested

`stet prove` checks the proofs, and `stet test --scripts` runs the tests, which need Node 22.15, Python 3.9 and Chromium. Below, a *value* is what braces or square brackets show, a *round* is the questions that a student is dealt, and a *query* is a request that only reads.

**Good questions.** It's proved that no formula in a published question divides by zero, and that no value after / or ÷ is zero. Nor does any other power or division that the app finds in the words and can work out. Unless the tutor allows zero, none is filled into the wording. Two values only touch as a mixed number. Finding those powers and divisions, refusing a typed 5/0, and telling whether values touch or make a mixed number are only tested.

**Choices.** It's proved that no two choices are equal or written alike, and that each reads as its formula's exact value, in either script. If it's rounded, it reads as that value rounded once, with a half going away from zero, so it's at most half of its last place away. No other value is rounded. How many places each setting stands for is only tested.

**Holding back.** It's proved that every combination is tried once, that one is only held back for a true reason, and that all the others are published. They meet the tutor's conditions, have the kind of number that was asked for, and are neither repeated nor ambiguous. Which of several reasons is given, the limit of nine digits, and telling whether two wordings look the same are only tested.

**Publishing.** It's proved that only its author changes or deletes an exercise, and that it isn't deleted while it's published. Only an editor or an admin publishes, sends back or withdraws one. Publishing works just when one of them who isn't its author names the revision that's waiting, and that has a usable question. Who may send one for review, and all that admins do to accounts, are only tested.

**Marking.** It's proved that each dealt question is made from one published combination, has just one right choice, and never changes. Its student is sent that question, and only their first answer is accepted. The saved mark, the mark that's sent, the round's score and the one in their history agree, and the history has all their rounds. It's only tested that a round can be started and has different questions, that a history isn't refused, and that its totals and the counts that tutors see are right.

**Secrets.** It's proved that no query, refused answer or answer to another question gives away an unanswered question's right choice or its explanations. A tutor's list has all of their own exercises and no others, and no other query of a student's or a tutor's depends on anyone else's, apart from its published copy. Nobody answers in another's name. A query can look inside a round only for its student, or, if it's a member's homework, for their class's tutor, who is sent just what they are. It's only tested that the shuffle is even, that starting a round gives nothing away, that published formulas stay hidden, and that no other reply or refusal gives away anything of a student's, a tutor's or a class's.

**Classes and homework.** It's proved that only its tutor, while they have that role, changes a class, sets or cancels its homework, or gets its code, members, markbook or mistakes. People only join by themselves, never their own class, and never past 200. Only a member starts homework, just once, from the revision that was set, and not after it's withdrawn or cancelled. That joining needs the current code, that a member can start and return to their round, and their list of what's left to do are only tested.

**The markbook.** It's proved that its rows are the members and its columns the homework, by due time. Each cell counts the very marks that its student is sent, and a total adds up those right on time, apart from withdrawn homework. An answer is late just when the time that the server puts on it is after the due time. What the figures are out of, that no row or column comes twice, and the list of mistakes are only tested.

**Worksheets and older data.** It's proved that each newly published set is marked as having keys of its own. That those keys are unrelated and never change, that a sheet matches its key, and that data from three earlier builds opens as before are only tested.

**Reading and drawing** are only tested. The proofs start from the exercise as the app has read it, and end at what the server sends. So they leave out the parser, writing out a formula in square brackets, where brackets are added, and all of the page.

The proofs are about calls that return, and say nothing of panics or timing. They rely on Stet's store and sign-in, and on data that began empty and had only this build's changes. Those about queries cover the ones that src/privacy.stet lists, which test/queries.py keeps complete, apart from the admins' list of accounts. Two things are checked as it runs and not proved: that only an admin sets someone else's name, and that a homework's copy of its questions is still there.

## Limits

**Sizes**
- An exercise has up to 6 blanks, 10,000 combinations and 5 wrong choices. A class has up to 200 members, and an account can start 100 practice rounds in 24 hours. Rounds are kept in memory for good, with no other limit.
- Other saves wait while an exercise is being published. That takes about a second for 10,000 combinations. One that's also packed with formulas can reach the limit of 10 seconds, and is then refused.

**What the editor has to judge**
- The app can't tell whether a formula answers its wording, or whether the choices give the answer away.
- It can't read a division that's in words, in algebra or in a ratio. One by zero gets through if the tutor ticks "Allow zero in the question", types the 0, or shows none, as in "4/(x − 1) when x = 1".
- A typed digit can run into a value, so `2{a/b}` shows 21 when a and b are equal.

**Arabic**
- **Put spaces around a ratio's colon.** `{a}:{b}` runs from left to right, as the time 10:12 does, and only `{a} : {b}` reads from the right. Check the ratios that are already published, since an earlier release drew one with no spaces the other way round.
- **Put a space after a pair's comma.** `({a}, {b})` reads from the right, but `({a},{b})` runs from left to right as one number.
- No native speaker has read the Arabic, and mail is in English.

**Homework and worksheets aren't exams**
- A student may meet a homework's question in practice, and be shown its answer there. The shuffle isn't cryptographic, and someone who has this source code could work out a worksheet's key.
- The counts of what's picked have no names, but they're live, so they show how a lone student is doing.
- A class goes on taking members while its tutor is demoted or disabled, and not even an admin can close it.

**Sets that were published by an earlier release**
- A set keeps its combinations when the checker gets stricter, but gets today's brackets. So an older `[a-b]⁻¹` can show (3 − 3)⁻¹. Its exercise's Check tab shows what would be held back today.
- Sets from before each had its own worksheet keys still share theirs, and their worksheet screen says so.
- To renew either, publish a new revision, and untick "Allow zero in the question" if the exercise is older than that setting. Withdrawing and publishing the same revision renews it too, but then its sheets change and their headings don't.

**Known bugs**
- A homework answer that's sent in time can be marked late, if an exercise is being published just then.
- Zero to the power −1 is published if a multiplication under the power has no sign, as in `(2({a} − {b}))⁻¹`.
- A good question can be held back as dividing by zero, since a value and the digits typed beside it are taken for two numbers. That happens to `{a}0^-1`, and when a is 0, to `6 ÷ {a}.5` and `6 ÷ {a}{b/4}`. One formula, such as `{a + 0.5}`, avoids it.
- A line can break between a negative fraction and its minus sign, which then reads as a dash.
- On the Arabic page, the list of what a revision changes draws `20 - a` as `a - 20`. The Formulas tab is right.
- Switching language on a worksheet goes back to sheet 1 of 10 questions.
- A blank's range ignores Arabic digits, at least in a browser that's set to English.
- A screen reader is given 2¼ as "2", "1", "/", "4", with nothing to say where the whole number ends.

## Putting it online

Stet's pages are experimental, and `stet doc KNOWN.pages` lists their known bugs.

For a hosting service, run `stet release --verify --target x86_64-linux-gnu` and then `stet deploy docker`, which adds a Dockerfile and out/backup. Ship everything in out/, and give it these settings. `stet doc DEPLOY BACKUPS` has the rest.
- HOST=0.0.0.0 serves other machines, and PORT is 8080 by default. HOSTS lists the names that people call it by, separated by commas, such as notes.example.com or a router's nas.lan or nas.fritz.box. The server refuses any other, apart from an address or a local name such as localhost.
- STET_BEHIND_PROXY=https says that a proxy in front of it handles TLS. With no proxy, as on a local network, set it to `none`. Passwords and cookies then travel unencrypted.
- DATA is the folder that it saves in, which has to be on a disk that lasts. After the first start, set DATA_THERE=1, so that it won't start empty if that disk is missing. Back it up with `out/backup --from FOLDER --to NEW_FOLDER`, and never with cp. Do that before an upgrade too, since an earlier release may not start on data that a later one has saved.
- ADMIN_EMAIL and ADMIN_PASSWORD add an admin. Use an address that's yours, since its mail can reset the password. If no admin can sign in, a new address adds another.
- SMTP is the mail relay's HOST:PORT, and SMTP_LOGIN is user:password@HOST if it needs a login. MAIL_FROM is the sender's address, and SITE_URL is where a mail's links lead.

## The code

share/ is the checker, which both the page and the server run, so start reading at share/checker.stet. src/ is the server, with its data in state.stet and its permissions in access.stet. site/ is the page. What's proved is stated mainly in share/verdict.stet, src/promises.stet, src/privacy.stet and src/state_rules.stet. NOTES.md has the program's rules, and AGENTS.md says how to change it safely.

Of Stet's parts, the page uses the look, data_table, diff_view, icons, and the combobox, dialog, menus, tabs and toasts. It leaves out code_view, since a formula is one line and may run from right to left, and panes, since the form and its check scroll with the page. The bars and the stacked fractions are drawn by hand, as there's no part for those.
