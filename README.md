# Launch Review

Launch Review finds which planned app experiments would reach the same customers, before they do.

An owner proposes a trial value for one setting, with its dates and an audience of plans, regions of Brazil and account ages. Every customer is in one of a hundred buckets. The trial takes a range of them, and may keep another range as a control group, which is promised the usual value. The app finds the experiments that would give the same customers another value or break that promise. It describes one customer who would be caught between them, and offers ways to narrow, move or postpone. An analyst then approves experiments onto a shared calendar. NOTES.md has the rules.

The app only plans. It doesn't switch settings in the product, or send mail about reviews.

## Try it
You need Stet, and Node 22.15 or later. You'll play two people, since nobody approves their own experiment. The form suggests two weeks from next Monday, so leave the dates alone, and this works on any day.

1. **Start it.** It saves in data/, and this example expects that there's no such folder yet.

       ADMIN_EMAIL=admin@example.com ADMIN_PASSWORD=a-long-password stet run

2. **Invite a colleague.** Open http://127.0.0.1:8080 and sign in with that address and password. At People, invite `Ana`, at `ana@example.com`. Her mail is printed in the terminal, with a link that has `/reset#` in it. Open that link in a private window, choose a password, and sign in as Ana.
3. **Propose two experiments that clash.** As Ana, press "Propose an experiment" on the Experiments screen, fill in the first row, and press "Send for review". Then do the same for the second.

   | Title | Setting | Trial value | Plans |
   |-|-|-|-|
   | `Green button` | `checkout.button_color` | `green` | Untick Business |
   | `Orange button` | `checkout.button_color` | `orange` | Leave all four ticked |

4. **Read the example customer.** The orange button's screen says "Clashes with Green button", and "Mariana lives in Manaus (Norte), is on the Free plan, and is in bucket 0." She'd get both orange and green.
5. **Take a way out.** Press "Narrow to Business", and then "Save the change". The clash is gone.
6. **Approve.** In the admin's window, open Review, and press "Approve all 2" and then "Approve them". It says "Approved 2 experiments.", and both are on the calendar from next Monday.

## Limits
- Only admins invite, and they're trusted. An admin could invite a second address of their own, under any name, and approve what it proposes.
- Whoever disables an admin should also delete the invitations that they sent, since those still work.
- Two proposals that share a misspelling, and aren't withdrawn, hide it from the warning about a new setting.
- After Back or a reload, the confirmation of "Approve all" names only the edits made since then. A long outage or a reload can lose its message, with the approvals saved.
- The work for the board, the queue and a clash's ways out grows with the square of the number of open proposals.
- The work for "Approve all" grows with the square of the number that it approves, and other saves wait for it. By hand, 1,000 took up to half a second. It took 8 seconds for 10,000 on different settings, or for 3,000 on one with the longest hypotheses. At 10 seconds the server refuses it, and approves none.

## Connecting the product
The main rule is that no two approved experiments give one customer different values for a setting on the same day, and that a control group gets none. It only holds for real customers if the product does all of these:
- **It puts each customer in a bucket from 0 to 99, at random and for life.** We rely on this, and can't check it. If it drew the buckets again for each experiment, ranges that are apart here would share customers. If they weren't random, a bucket wouldn't be 1% of an audience, or a control a fair comparison.
- **It counts days by Brasília's clock,** even in Manaus or Acre.
- **It fixes a customer's plan and region for each day.** Otherwise someone who moves from Free to Plus at noon could get one experiment's value and then another's.
- **It works out the audience afresh daily.** If it kept customers in an experiment after their accounts had grown too old for it, the board would miss some clashes.

## What's proved
**No change can break these, whichever route makes it.** The server also checks them at every change, and saves nothing if one is broken (src/state.stet).
- No two approved experiments give one customer different values for a setting on the same day, and nobody in an approved control group gets an approved trial value for that setting on that day.
- Only its owner proposes, edits or withdraws an experiment. None changes hands or is deleted, and one that has finished or been withdrawn never changes.
- An edit keeps an approval just if the setting and value are the same, and nobody new joins either group on any day.
- Only an analyst or an admin approves or sends back an experiment, and never their own.
- An experiment joins the queue, or is approved, only before its first day. While it stays approved, it can't be made to end before today, and its first day can only move to after today.
- Every change to an experiment gets a true entry in its history, in the caller's name. Apart from comments, no entry tells of something that didn't happen. No entry is altered, and nor is its author's name.
- Only an analyst or an admin sets someone else's name, and nobody makes more than 1,000 proposals, edits and comments in a day.

**The clashes that are sent are right** (share/clash.stet, src/clashes.stet, src/queue.stet).
- The form, and the screen of an experiment that isn't over, get every other experiment that clashes with the trial today or later and isn't withdrawn, and no others. A proposal in the queue gets at least one, if it has any.
- Each clash names just the customers, buckets and days that are caught. Its example customer is really caught, in the lowest such bucket.

**A decision is about what the request names** (src/main.stet, src/reviews.stet, src/experiments.stet).
- An approval is refused if the experiment has changed since the version that it names. An edit is refused if the experiment is no longer at the stage that it names, and one that's accepted leaves the experiment as it was sent.
- Sending back and withdrawing refuse a running experiment unless the request says that it's running. The rule for warning that an edit stops a running experiment picks out just the edits that do.
- Only an analyst or an admin can use "Approve all". It counts just those that it approved, names every other listed proposal as left out, and leaves out none that could still be approved as listed. No other experiment changes.
- Only an admin invites someone.

**Fair requests are accepted, and the warnings that are sent are true.**
- A proposal is accepted if it starts after today, has no space at either end of its value, and is within the day's limit. An analyst's approval of someone else's proposal is accepted if that's in review, is unchanged, hasn't begun and clashes with nothing approved.
- A setting is called new just when no other experiment has it, not counting withdrawn ones, and the form suggests just the settings in use. A proposal in the queue comes with the last sending back in its history, unless an approval follows that.

### Where the proofs stop
- They end at the server's reply, so the page isn't proved.
- They trust Stet's store and accounts, and say nothing of a call that panics or runs out of time.
- They take the code's word for which day it is, an experiment's stage, each role's rank, what counts as a space, and how much someone has written today. Those are only tested.
- The proof about authors' names needs a new or invited account to be in no history, which is checked on every call.
- The proofs about decisions cover `State.save`, and those about edits cover `revise`. A second writer in src/state.stet, or another route that edits, would escape them.
- They're about changes, and not about rows from a backup or another release. A release won't start on rows in which two approved experiments clash, but checks them against no other rule.

## What's only tested
- **The rest of the server's answers.** These include which clashes block, the board, the queue, the calendar, the lookup, the order and completeness of a history, why a request is refused, which of two rivals "Approve all" takes, and that every other fair request is accepted. src/long_run.tests compares them with a plain model, while four people work for about two weeks and the server crashes.
- **Which ways out are offered.** A postponement is compared with a plain search, but narrowing and moving buckets have only examples.
- **Everything on the page.** That includes its words and warnings, unsaved edits, the search, the message of "Approve all", and that a button sends the version that was shown.
- **Accounts.** Nobody joins without an invitation, a visitor sees nothing, and only analysts and admins can tell what someone's email address is.
- **Races, crashes and lost replies.** They're simulated, and each race is tried in only about ten orders.
- **Size and old data.** The scripts in test/ run the built server with up to 5,000 proposals on one setting, and rows from before there were buckets still open.

## Working on it
    stet run --watch                  # serves it at http://127.0.0.1:8081, and follows your edits
    stet prove --thorough
    stet test --thorough --scripts    # needs Chromium and Python 3
    stet accept                       # after a saved type changes

- share/ has audiences, buckets, periods, trials and clashes, as plain values and functions. Start at share/clash.stet.
- src/ is the server. state.stet has the data and its rules, access.stet says who may do what, and rivals.stet states the main rule. No table is private, since colleagues see all of each other's experiments.
- site/ is the page, with a file for each screen.
- The .tests files are the tests, and src/helpers/ has what their scenes share, such as the sample company.

The page uses Stet's look, data table, dialogs, toasts, tabs, tooltips, combobox, avatars and icons. It leaves these parts:
- MultiSelect, since four plans and five regions fit as checkboxes.
- The range slider, since an age is exact to the day and may have no upper limit, and buckets have to meet a rival's exactly, or be left blank for no control.
- diff_view, which compares files and documents, where an edit here changes a few short fields.
- The data table for the calendar and the picture of an overlap, which are drawings.

## Putting it online
Stet's pages are experimental.

If you're upgrading from a release without buckets, take a backup first, since that release refuses rows that have them. Then have everyone reload, since a tab that's still on it shows no buckets, even to an analyst who is about to approve.

For a hosting service, run `stet release --verify --target x86_64-linux-gnu` and then `stet deploy docker`, which adds a Dockerfile and out/backup. Ship everything in out/, and give it these settings. `stet doc DEPLOY BACKUPS` has the rest.
- HOST=0.0.0.0 serves other machines, and PORT is 8080 by default. HOSTS lists the names that people call it by, separated by commas, such as notes.example.com or a router's nas.lan or nas.fritz.box. The server refuses any other, apart from an address or a local name such as localhost.
- STET_BEHIND_PROXY=https says that a proxy in front of it handles TLS. With no proxy, as on a local network, set it to `none`. Passwords and cookies then travel unencrypted.
- DATA is the folder that it saves in, which has to be on a disk that lasts. After the first start, set DATA_THERE=1, so that it won't start empty if that disk is missing. Back it up with `out/backup --from FOLDER --to NEW_FOLDER`, and never with cp.
- ADMIN_EMAIL and ADMIN_PASSWORD add an admin. With no admin the server starts, but nobody can get in. Use an address that's yours, since its mail can reset the password. If no admin can sign in, a new address adds another. Admins can demote or disable each other.
- SMTP is the mail relay's HOST:PORT, and SMTP_LOGIN is user:password@HOST if it needs a login. MAIL_FROM is the sender's address, and SITE_URL is where a mail's links lead. With SMTP=log, each mail is printed and isn't sent.
