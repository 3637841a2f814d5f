# Masael

Masael (مسائل, "problems") turns one math exercise into many practice questions. A tutor writes the wording, gives each blank a range, and writes formulas for the answer and for common mistakes. As they type, every combination is tried with exact fractions, and each bad one is held back with its reason. An editor publishes the rest. Students answer rounds of questions, are told what each mistake was, and follow their progress. Tutors see which mistakes are made, and can print worksheets. It's in English and Arabic.

    ADMIN_EMAIL=you@example.com ADMIN_PASSWORD=… stet run --watch    # http://127.0.0.1:8081
    stet prove && stet test --scripts                                # needs Node 22.15 and Python 3.9

Sign in as the admin, and invite a tutor from People. `stet run` prints the mail. As the tutor, choose New exercise, start from an example, save it and send it for review. The admin or an editor can then publish it. Admins can demote or disable each other.

NOTES.md has the rules. share/ is the checker, which both the page and the server run, so start reading at share/checker.stet. src/ is the server, with its data in state.stet and its permissions in access.stet. site/ is the page.

## What's proved, and what's only tested

| Proved | Only tested |
|-|-|
| No formula in a published question divides by zero, in its wording, its choices or its explanations. Each choice is exactly its formula's value, and no two are equal. | Reading the formulas out of what the tutor typed, including a division among the words. Writing the numbers out. That every combination is tried, that no good one is held back, and the reason that's given. |
| What's published is all that the checker finds usable in the submitted revision. Only an editor or an admin publishes or withdraws, and nobody publishes their own. | That it's the revision that the editor had on their screen. |
| A question that has been dealt never changes, and nor does its answer. The saved mark is that of the picked choice in that very question. | That a round's questions come from the published set. That the page shows those choices in that order, and the marks, scores and totals that it shows. |
| Only its author changes or deletes an exercise's content. Nobody saves a round or an answer in another's name. | Who may read an exercise. That a student can't get at its formulas. |
| A query can look inside a round, a question or an answer only for its own student. | That the counts which tutors see are all that anyone else learns. |
| The function that prepares an unanswered question gives the same result, whichever choice is right. | That the choices are shuffled, and that the round's query uses that function. |

These proofs are about this build's changes, and rely on Stet's store. Nothing about the page is proved. The app can't tell whether a formula answers its wording, or notice a division that's in words, as in "share 4 among 0", unless a formula does it too. That's the editor's job.

Publishing runs the checker inside its transaction, so other saves wait. The exercise in test/largest.py, with 10,000 combinations, takes about a second. The Arabic hasn't been read by a native speaker, and mail is in English.

## Stet's parts
The page uses the look, data_table, diff_view, icons, and the dialog, menus, tabs and toasts. It leaves out code_view, whose editor is for lines of source code, since a formula is one line and may run from right to left. It leaves out panes, since the form and its check scroll with the page. The bars and the stacked fractions are drawn by hand, as there's no part for those.

## Putting it online
Stet's pages are experimental, and `stet doc KNOWN.pages` lists their known bugs.

For a hosting service, run `stet release --verify --target x86_64-linux-gnu` and then `stet deploy docker`, which adds a Dockerfile and out/backup. Ship everything in out/, and give it these settings. `stet doc DEPLOY BACKUPS` has the rest.
- HOST=0.0.0.0 serves other machines, and PORT is 8080 by default. HOSTS lists the names that people call it by, separated by commas, such as notes.example.com or a router's nas.lan or nas.fritz.box. The server refuses any other, apart from an address or a local name such as localhost.
- STET_BEHIND_PROXY=https says that a proxy in front of it handles TLS. With no proxy, as on a local network, set it to `none`. Passwords and cookies then travel unencrypted.
- DATA is the folder that it saves in, which has to be on a disk that lasts. After the first start, set DATA_THERE=1, so that it won't start empty if that disk is missing. Back it up with `out/backup --from FOLDER --to NEW_FOLDER`, and never with cp.
- ADMIN_EMAIL and ADMIN_PASSWORD add an admin. Use an address that's yours, since its mail can reset the password. If no admin can sign in, a new address adds another.
- SMTP is the mail relay's HOST:PORT, and SMTP_LOGIN is user:password@HOST if it needs a login. MAIL_FROM is the sender's address, and SITE_URL is where a mail's links lead.
