# Reviews

## 2027-01-09, after "Approve all"
I found one small bug. I found no way to approve two experiments that clash, to change someone else's, or to get a wrong count from "Approve all".

### Bug: the sign-in form sends newcomers to someone who can't invite them
- **Input:** open any screen as a visitor.
- **Right answer:** it tells them to ask an admin, since only an admin can invite (NOTES.md, rule 14).
- **What it did:** it says "New here? Ask an analyst to invite you." Eva, the sample company's analyst, has no form for that, and her request is refused with 403.

### For the owner to decide
I saw each of these. None breaks a written rule, but each could hurt someone.
1. **A leaver's proposal can take a colleague's place.** Disable Ana, and have Carla propose a rival to Ana's "Grid" for the same days. Nothing in the confirmation says that Ana has left. "Approve all" approves "Grid", which nobody can now edit, and Carla's is blocked until an analyst sends "Grid" back. Should it skip a leaver's proposals, or point them out?
2. **An edit can be approved unread.** Eva reads the queue, opens "Grid", and presses Back. Meanwhile Bruno has changed the value of "List", and widened it from 10% to 80%. His card has the new terms, but the confirmation doesn't name it as edited, since Back counts as opening the screen afresh. Should it remember what she had read?
3. **A misspelled setting is pointed out only once.** Ana proposes `checkout.buton_color`, and withdraws it. The form goes on suggesting that key, and the next proposal to use it is shown to the analyst with "No clashes" and no warning. Should a withdrawn proposal count as a use?
4. **Two proposals with one title can't be told apart** in the confirmation or the message: "“Grid” was left out. It clashes with “Grid”, which has been approved." A follow-up starts with its original's title, so repeats are likely. Should both give the number too?
5. **The message can be lost while the approvals are saved.** If replies are lost for a minute, the page says "This may or may not have been saved", and never gives the count or what was left out. A reload before the reply comes loses it too. With 5,999 left out, a repeat of the request got 409 in place of its reply. The queue and the histories were right. Is that enough for rule 17?
6. **A disabled admin can get back in** by an invitation that they had sent to another address of theirs. It still made an admin. NOTES.md allows this, so whoever removes an admin has to look for their invitations too.
7. **A value can end in a character that doesn't show but isn't a space,** such as the left-to-right mark (U+200E) or the soft hyphen (U+00AD), which can come with pasted text. It goes to review looking like the plain value.

### What I tried
- **"Approve all", in scenes:** a withdrawal, a demotion, an ended session, a restart, an outage and Brasília's midnight while the confirmation was open; a double click; a late request; and whether the message outlasts other messages and screens.
- **The other screens:** one experiment edited in two tabs, a reload and Back in the middle of a form, a draft from the week before, numbers such as "1.000" in a Brazilian browser, other time zones, and 150 random steps from each of six screens.
- **The built server:** a visitor and a member, repeated and unknown numbers, the years 0 and 9999, inviting an address that's taken, and ADMIN_EMAIL set to a member's. Two analysts approved overlapping lists of 600 while the owner withdrew up to 100. After a kill and a restart, each reply matched the histories, and a separate count found no clash among the approved.
- **Size:** up to 6,000 varied proposals on one setting. The clash check for a trial that meets nearly all of them took 0.4 seconds at 1,000, and 10 at 5,000.
- **The proofs:** in a copy, I made "Approve all" refuse every list of two or more, Send back ignore whether the experiment was shown as running, and a history send only its first entry. Every claim was still proved, so README.md now says that those are only tested. The tests caught the second only with `--thorough`.

## 2027-01-09, a second look, in a real browser
I found two bugs, and neither can get two experiments that clash approved. The sign-in form's bug, above, is still there.

### Bug: after Back or a reload, the editor silently undoes part of an edit
- **Input:** Ana's "Grid" is approved with trial 0–9 and control 10–19, which blocks Bruno's "List", with trial 10–19. To make room, she presses Edit, clears both control fields, and then changes the title. The check says "No clashes". She opens the calendar and presses Back, or reloads, and then presses Save.
- **Right answer:** her whole edit comes back, or she's told that it hasn't. She is told if she changes the title first. A form that has her new title looks as if it has the rest too.
- **What it did:** the new title came back, and so did control 10–19, with no notice. The clash card was back too, under the green "It keeps its approval". Save kept the control, and "List" stayed blocked.
- **A way out is lost in silence too.** In the sample company, Bruno edits "Orange button", presses "Narrow to Sul", follows the clash card's "See all that … would get", and presses Back. The Sudeste is ticked again, with no notice. The form for a new proposal keeps a way out.

### Bug: the board's search doesn't find some of what its rows show
- **Input:** with a row that shows "#1", "Accounts 365 days or older" and "Control 10–19", and another that shows "#2" and "Blocked", search for `#2`, `365`, `Control` or `Blocked`.
- **Right answer:** the row that shows it, as for a title, an owner, a region or a status. The number is the only sure way to tell apart two experiments with one title.
- **What it did:** each search found no rows.

### For the owner to decide
I saw each of these. None breaks a written rule.
1. **A proposal that was sent back returns to the queue with no trace of why.** "Annual offer" was sent back because Finance hadn't signed off. Ana changes only its title, and the editor doesn't say that this asks for review again. An admin then finds it under "Ready to approve" and in "Approve all", and neither mentions the objection. Should its card show the last reason?
2. **Narrowing a running experiment rewrites its past on the calendar.** "Pix first" has run for everyone since March 2. On March 15 Carla cuts it to buckets 0–9 and drops the Free plan, and its one bar then says so for the whole month. NOTES.md allows this, and the history is right, but an analyst who goes by the calendar would think that Free customers never had it.
3. **An admin can approve their own experiment under a colleague's name.** The admin invited a second address as an analyst, with Ana's name, and approved from it. The history gave the approval under her name. README.md says that admins are trusted. Should names have to differ?
4. **An analyst can enable a member whom an admin has disabled,** as NOTES.md allows. Should that take an admin?
5. **A search for a region leaves out the experiments for all of Brazil.** `Sul` finds only those that name it, which could be taken for all that reach it. A search is also gone after opening a row and pressing Back.
6. **The lookup drops an age that it can't read, with no message,** where a bad bucket gets one. Type `1.000`, as Brazilians write a thousand, and it goes back to 30 and answers for that. Its heading does say 30.
7. **A follow-up to a withdrawn experiment waits for the original's last day.** Withdraw "Pix first" on March 15, and Follow up suggests April 1.

### What I tried
- **Chromium, with real keys and clicks, on the built server:** dates typed digit by digit, the setting's suggestions, a dozen kinds of edit followed by Back or a reload, drafts in two tabs and after someone else signs in, odd comments, and bad addresses. Eight screens at three widths, with the longest texts. A title of 80 letters with no space runs across the calendar and pushes the board's other columns out of sight.
- **Ways out, some of which have only examples for tests:** 2,000 random trials against up to eight rivals each, compared with a separate search. Every offer, count and rank matched, including narrowing and moving buckets. None of those trials was running.
- **Accounts:** other spellings of a taken address, inviting again, and old links and sessions after a new password, a deleted invitation, or being disabled and enabled. No old one worked.
- **The data folder:** its journal cut short, damaged or missing, a second server on it, and DATA_THERE with no data. The server refused each. It read the folder through a link.
- **Time and size:** a board that was left open for three days was up to date. With 1,800 proposals on 20 settings, Review opened in under 4 seconds, and four other screens in under half a second.
