# Reviews

## 2027-01-09, after "Approve all"
I found one small bug. I found no way to approve two experiments that clash, to change someone else's, or to get a wrong count from "Approve all".

### Bug: the sign-in form sends newcomers to someone who can't invite them
- **Input:** open any screen as a visitor.
- **Right answer:** it tells them to ask an admin, since only an admin can invite (NOTES.md, rule 14).
- **What it did:** it says "New here? Ask an analyst to invite you." Eva, the sample company's analyst, has no form for that, and her request is refused with 403.

### For the owner to decide
I saw each of these. None breaks a written rule, but each could hurt someone.
1. **A leaver's proposal can take a colleague's place.** Disable Ana, and have Carla propose a rival to Ana's "Grid" for the same days. Nothing in the confirmation says that Ana has left. "Approve all" approves "Grid", which nobody can now edit, and Carla's is blocked until an analyst sends "Grid" back. Should it skip a leaver's proposals, or point them out?
2. **An edit can be approved unread.** Eva reads the queue, opens "Grid", and presses Back. Meanwhile Bruno has changed the value of "List", and widened it from 10% to 80%. His card has the new terms, but the confirmation doesn't name it as edited, since Back counts as opening the screen afresh. Should it remember what she had read?
3. **A misspelled setting is pointed out only once.** Ana proposes `checkout.buton_color`, and withdraws it. The form goes on suggesting that key, and the next proposal to use it is shown to the analyst with "No clashes" and no warning. Should a withdrawn proposal count as a use?
4. **Two proposals with one title can't be told apart** in the confirmation or the message: "“Grid” was left out. It clashes with “Grid”, which has been approved." A follow-up starts with its original's title, so repeats are likely. Should both give the number too?
5. **The message can be lost while the approvals are saved.** If replies are lost for a minute, the page says "This may or may not have been saved", and never gives the count or what was left out. A reload before the reply comes loses it too. With 5,999 left out, a repeat of the request got 409 in place of its reply. The queue and the histories were right. Is that enough for rule 17?
6. **A disabled admin can get back in** by an invitation that they had sent to another address of theirs. It still made an admin. NOTES.md allows this, so whoever removes an admin has to look for their invitations too.
7. **A value can end in a character that doesn't show but isn't a space,** such as the left-to-right mark (U+200E) or the soft hyphen (U+00AD), which can come with pasted text. It goes to review looking like the plain value.

### What I tried
- **"Approve all", in scenes:** a withdrawal, a demotion, an ended session, a restart, an outage and Brasília's midnight while the confirmation was open; a double click; a late request; and whether the message outlasts other messages and screens.
- **The other screens:** one experiment edited in two tabs, a reload and Back in the middle of a form, a draft from the week before, numbers such as "1.000" in a Brazilian browser, other time zones, and 150 random steps from each of six screens.
- **The built server:** a visitor and a member, repeated and unknown numbers, the years 0 and 9999, inviting an address that's taken, and ADMIN_EMAIL set to a member's. Two analysts approved overlapping lists of 600 while the owner withdrew up to 100. After a kill and a restart, each reply matched the histories, and a separate count found no clash among the approved.
- **Size:** up to 6,000 varied proposals on one setting. The clash check for a trial that meets nearly all of them took 0.4 seconds at 1,000, and 10 at 5,000.
- **The proofs:** in a copy, I made "Approve all" refuse every list of two or more, Send back ignore whether the experiment was shown as running, and a history send only its first entry. Every claim was still proved, so README.md now says that those are only tested. The tests caught the second only with `--thorough`.
