# Launch Review

A review board for product experiments. An owner proposes a trial value for one setting, with its dates and an audience of plans, regions of Brazil and account ages. It takes a range of that audience's hundred buckets, and may keep another range as a control group, which is promised the usual value. The app finds the experiments that would give the same customers another value or break that promise, describes one customer who would be caught between them, and offers ways to narrow, move or postpone. An analyst approves experiments onto a shared calendar, one at a time or all that are ready at once. NOTES.md has the rules.

    ADMIN_EMAIL=you@example.com ADMIN_PASSWORD=… stet run --watch

Open http://127.0.0.1:8081, sign in as that admin, and invite your colleagues at People. `stet run` prints each invitation's link in place of mailing it, and so does the built server with SMTP=log. It takes two people to try it, since nobody approves their own experiment. With no admin the server starts, but nobody can get in. Running and testing need Node 22.15 or later.

    stet prove --thorough
    stet test --thorough --scripts    # needs Chromium and Python 3
    stet accept                       # after a saved type changes

The app only plans. It doesn't switch settings in the product, or send mail about reviews.

Only admins invite, and they're trusted. An admin could invite a second address of their own, under any name, and approve what it proposes.

## Limits
- Two proposals that share a misspelling, and aren't withdrawn, hide it from the warning about a new setting.
- After Back or a reload, the confirmation of "Approve all" names only the edits made since then.
- Whoever disables an admin should also delete the invitations that they sent, since those still work.

## Connecting the product
The main rule is that no two approved experiments give one customer different values for a setting on the same day, and that a control group gets none. It only holds for real customers if the product does all of these:
- **It puts each customer in a bucket from 0 to 99, at random and for life.** We rely on this, and can't check it. If it drew the buckets again for each experiment, ranges that are apart here would share customers. If they weren't random, a bucket wouldn't be 1% of an audience, or a control a fair comparison.
- **It counts days by Brasília's clock,** even in Manaus or Acre.
- **It fixes a customer's plan and region for each day.** Otherwise someone who moves from Free to Plus at noon could get one experiment's value and then another's.
- **It works out the audience afresh daily.** If it kept customers in an experiment after their accounts had grown too old for it, the board would miss some clashes.

## What's proved
For every change that the server can make, by any route (src/state.stet):
- No two approved experiments give one customer different values for a setting on the same day.
- A customer in an approved experiment's control group gets no approved trial value for that setting on that day (src/rivals.stet).
- Only its owner proposes, edits or withdraws an experiment. None changes hands or is deleted, and one that has finished or been withdrawn never changes.
- An edit keeps an approval if the setting and value are the same, and nobody new joins the trial or the control group on any day. Any other edit loses it.
- Only an analyst or an admin approves or sends back an experiment, and never their own. An approval comes before the first day, so nothing is added to a day that has begun.
- Whatever is proposed, edited without keeping an approval, or returned to the queue starts after today. An experiment that keeps its approval can't be made to end before today, and its first day can only move to after today.
- Every change to an experiment raises its revision, which is the number that tells one version of it from the next.
- Every change to an experiment adds an entry to its history, in the caller's name. The entry is of the right kind, and an edit's has the true before and after, which really differ, and what became of the approval. Apart from comments, no entry tells of something that didn't happen, and none is ever altered.
- Nobody makes more than 1,000 proposals, edits and comments in a day.
- Only an analyst or an admin sets someone else's name.
- Nobody's name is changed or removed once they're in a history. An entry that's sent to the page has its author's name (src/history.stet), but that all the entries are sent is only tested.

For what's decided, and what's accepted (src/main.stet, src/access.stet, src/people.stet, src/reviews.stet, src/experiments.stet, src/outcome.stet):
- Only an admin invites someone, or invites them again. That an admin's invitation works is only tested.
- An approval is saved only if the experiment is still at the revision that the request names. The proposal that's sent to an experiment's screen, or to the queue, is that of the revision that's sent with it.
- Only an analyst or an admin can use "Approve all". That their request isn't refused as a whole is only tested.
- "Approve all" counts just the experiments that it approved, once each. Each was in review, and unchanged since it was listed. No other experiment changes.
- It names every other listed proposal as left out, and leaves out none that the analyst could still approve as it was listed. The reasons that it gives, and that the first of two rivals wins, are only tested.
- An edit is saved only if the experiment is still at the stage that the request names, such as In review or Approved. Once one is accepted, the experiment has the words, setting, value, groups of customers and days that were sent.
- Sending back and withdrawing go through a check that refuses a running experiment unless it was shown as running. That the check is told what the person really saw is only tested.
- The rule for warning that an edit stops a running experiment (share/stopping.stet) picks out just the edits that do. In the editor, it skips an edit whose value or dates would be refused. That the page then shows the warning is only tested.
- A proposal that starts after today, with no space at either end of its value, is accepted if its owner is under the day's limit, and saved as it was sent.
- An analyst's approval of someone else's proposal is accepted if that's in review, is unchanged, hasn't begun and clashes with nothing approved.
- An edit's value and dates are accepted if they'd do for a new proposal, or if the edit only narrows an approved experiment, keeps its first day and ends today or later. That nothing else refuses a fair edit is only tested.

For the clashes that are shown (share/clash.stet, src/clashes.stet, src/reviews.stet):
- A clash between two trials is found exactly when some customer would get two different values, or is in one's control group and would get the other's value, today or later. It covers just those customers, buckets and days.
- The form's preview, and the screen of an experiment that isn't over, are sent every other saved experiment that clashes with the trial and isn't withdrawn, and no others. For someone who is signed in, neither request is refused, unless it names an experiment that doesn't exist.
- Each of those clashes names just the customers, buckets and days that are caught. Its example customer is really caught, in the lowest such bucket, on a day when both run, today or later.
- The same goes for the clashes in the queue, where a proposal that has any comes with at least one.

For the warnings that are sent (src/history.stet, src/clashes.stet, src/experiments.stet, src/reviews.stet):
- Each proposal in the queue comes with the analyst and the reason of the last sending back in its history, unless an approval follows that. Then it comes with none. That the history is in the order that things happened is only tested.
- The form, an experiment's screen and the queue are told that a setting is new just when no other experiment has it, not counting withdrawn ones. The form's suggestions are just the settings of experiments that haven't been withdrawn.

### Where the proofs stop
- They take the word of Stet's store and accounts for what's saved and who is calling, and say nothing of a call that panics or runs out of time.
- They end at the server's reply. The page isn't proved, and that includes the confirmation and the message of "Approve all".
- "Today" is whatever `period.today` says, in the rules and the code alike. The same goes for an experiment's stage, the rank of each role, what counts as a space, and the count of what someone has written today, which are only tested.
- That an approval, a sending back or a withdrawal goes through its check is proved for every call of `State.save`. The compiler lets no other file write the experiments, but a second writer in src/state.stet would escape those proofs. The claims about edits are about `revise`, the only route that makes one.
- They're about changes, and not about rows from a backup or another release.

## What's checked as it runs
- Each rule in the first list is also checked at every change, which isn't saved if it breaks one. No change may skip a proof (package.stet).
- A name is only written for a new or invited account. That such an account is in no history is checked on every call, and the proof about names rests on that.
- A release checks the rows that another has left, and won't start if two approved experiments clash. That check is proved to be exact, and test/clashing_rows.stet tries it on the built server. Old rows aren't checked against any other rule.

## What's only tested
src/long_run.tests has four people propose, edit and decide for about two weeks, while roles change and the server crashes. After each step it compares the server with a plain model of NOTES.md, in src/model.tests. That covers:
- That every other fair request is accepted, and why each unfair one is refused.
- The order of a history, that a change adds just one entry, and the words of a comment or a reason.
- The order of the clashes, which of them block, and who is in the queue.
- Which proposals "Approve all" approves, in what order, and that it leaves out the rest.
- The board and its counts, the calendar, the customer lookup, and what each way out would come to.
- That nobody gets two values on one day, or one while they're in a control group, even at different hours of it.

Other tests cover:
- Which day it is in Brasília.
- That no kind of space can begin or end a value that goes to review.
- That the page warns just when an edit, a way out or Send back would stop a running experiment, even if it begins while the screen is open (src/stopping.tests).
- The "Approve all" button, its confirmation and its message, whatever happens while it's open, and when two analysts confirm at once or one reply is lost (src/approve_all.tests). A long outage or a reload can lose the message, with the approvals saved.
- That an unsaved edit comes back whole after Back or a reload, or its owner is told (src/unsaved_edits.tests).
- That a card and the confirmation of "Approve all" show a sending back until an approval (src/objections.tests), and that the page shows the warnings about spelling (src/spelling.tests).
- That each word in a row of the board finds that row (src/board.tests).
- That nobody can join without an invitation, and that the sign-in form says who can send one.
- Which ways out are offered. A postponement is compared with a plain search. That a narrowing of buckets keeps the longest stretches, and that a move is to the lowest, have only examples.
- That a bad range of buckets is refused at its field and by the server, and so is a lookup for a bucket that doesn't exist.
- That rows from before there were buckets open at trial 0–99 with no control (src/old_rows.tests).
- That a visitor sees nothing, and that only analysts and admins can tell what someone's email address is.
- Everything on the page, including that Approve sends the revision that's shown and Save the stage, that an answer isn't shown as if it were about what's been typed since, the words for the buckets that are caught, which group an example or a customer who is looked up is said to be in, the other words for an example and the date that their account was opened.
- Races, crashes and lost replies, in simulation, where each race is tried in only about ten orders. test/busy_year.py also runs the built server with 1,000 proposals, and checks it against its own count.
- That the screens still open after one member has commented all they can, or with 5,000 proposals on one setting (test/crowding.py). The work for the board, the queue and a clash's ways out grows with the square of the number of open proposals.
- That "Approve all" gets through those 5,000 rivals, and through 1,000 proposals that agree on one setting (test/crowding.py). Its work grows with the square of the number that it approves, and other saves wait for it. By hand, 1,000 took up to half a second. It took 8 seconds for 10,000 on different settings, or for 3,000 on one with the longest hypotheses. At 10 seconds the server refuses it, and approves none.

## Where things are
- share/ has audiences, buckets, periods, trials and clashes, as plain values and functions. Start at share/clash.stet.
- src/ is the server. state.stet has the data and its rules, access.stet says who may do what, and rivals.stet states the main rule. No table is private, since colleagues see all of each other's experiments.
- site/ is the page, with a file for each screen.
- The .tests files are the tests. Most scenes read the company in src/helpers/company.tests.

The page uses Stet's look, data table, dialogs, toasts, tabs, tooltips, combobox, avatars and icons. It leaves these parts:
- MultiSelect, since four plans and five regions fit as checkboxes.
- The range slider, since an age is exact to the day and may have no upper limit, and buckets have to meet a rival's exactly, or be left blank for no control.
- diff_view, which compares files and documents, where an edit here changes a few short fields.
- The data table for the calendar and the picture of an overlap, which are drawings.

## Putting it online
Stet's pages are experimental, and `stet doc KNOWN.pages` lists their known bugs.

If you're upgrading from a release without buckets, take a backup first, since that release refuses rows that have them. Then have everyone reload, since a tab that's still on it shows no buckets, even to an analyst who is about to approve.

For a hosting service, run `stet release --verify --target x86_64-linux-gnu` and then `stet deploy docker`, which adds a Dockerfile and out/backup. Ship everything in out/, and give it these settings. `stet doc DEPLOY BACKUPS` has the rest.
- HOST=0.0.0.0 serves other machines, and PORT is 8080 by default. HOSTS lists the names that people call it by, separated by commas, such as notes.example.com or a router's nas.lan or nas.fritz.box. The server refuses any other, apart from an address or a local name such as localhost.
- STET_BEHIND_PROXY=https says that a proxy in front of it handles TLS. With no proxy, as on a local network, set it to `none`. Passwords and cookies then travel unencrypted.
- DATA is the folder that it saves in, which has to be on a disk that lasts. After the first start, set DATA_THERE=1, so that it won't start empty if that disk is missing. Back it up with `out/backup --from FOLDER --to NEW_FOLDER`, and never with cp.
- ADMIN_EMAIL and ADMIN_PASSWORD add an admin. Use an address that's yours, since its mail can reset the password. If no admin can sign in, a new address adds another. Admins can demote or disable each other.
- SMTP is the mail relay's HOST:PORT, and SMTP_LOGIN is user:password@HOST if it needs a login. MAIL_FROM is the sender's address, and SITE_URL is where a mail's links lead.
