# Notes

## Rules that always hold
A line under a rule says how that rule works today. An admin can do whatever an analyst can.

1. Two approved experiments never give one customer different values for a setting on the same day, and a customer in an approved control group gets no approved trial value for that setting on that day.
2. Every example customer is really caught between both experiments, bucket included, on a day when both run. No clash is missed, or goes without an example.
3. Only its owner can edit or withdraw an experiment, even if they have left, and it never changes hands.
4. Narrowing an experiment keeps its approval. That includes shrinking either range of buckets, dropping the control, or only starting later. So does changing only the title or the hypothesis.
5. Widening an experiment needs a new approval. So does another setting or value, any day that it didn't have before, or putting anyone in a group that they weren't in, even from its other group.
   - It leaves the calendar at once. Undoing a narrowing is a widening, and undoing a widening doesn't bring the approval back.
6. Only an analyst approves or sends back an experiment, and never their own. They approve only before its first day, or else one could be stopped at noon and its rival approved at one, and a customer would get both values that day.
7. An analyst approves just what they were shown.
8. An experiment that has finished or been withdrawn never changes, and none is ever deleted.
9. Every change to an experiment is in its history, under the name of whoever made it, and the history is never rewritten. The name on an entry never changes, and only an analyst sets someone else's name. An entry says what really happened, and an edit's has the experiment as it was before and after.
10. A proposal has to start after today, whether it's new, edited or returned to the queue.
    - If its first day comes with no approval, its owner has to give it new dates. They still can after its last day, when it moves to the board's Past tab.
    - So a running experiment can't be widened and keep its first day. The refusal says that a follow-up lets it carry on without a break.
11. A running experiment can't be made to end before today. Its first day stays as it is, or moves to after today.
12. Nobody makes more than 1,000 proposals, edits and comments in a day. Decisions and withdrawals don't count.
    - Nothing can be deleted, so this only slows a flood. Weeks of it could make the board or a history too large to open.
13. Nobody stops a running experiment from the page without first being told that it will stop.
    - It stops at once if it's withdrawn, sent back or given a later first day, and then only its history has the days that it ran.
    - The editor's clash check, a way out's button and its confirmation, and Send back all warn: "It's running. This stops it today, and the days that it has run leave the calendar." Withdraw warns in its own words. An edit that keeps the first day, or can't be saved, has no warning.
    - If it begins while someone is sending it back or withdrawing it, their next press is refused and says so.
14. Only an admin can invite someone, or invite them again.
15. Only an analyst can use "Approve all". The number in its message is the number that this press approved, and every other proposal that its confirmation listed is named as left out.
    - It's offered, with the count, when two or more proposals are ready. The confirmation lists their titles in the queue's order, which is by first day and then the older first, and that list doesn't change while it's open.
    - The confirmation names those that were added or edited since the screen was opened. If any that it lists has a clash, it says that only the first of two rivals is approved.
    - It approves them in that order, and leaves out any that the proposal's own Approve would refuse by then, even for a clash with one that this press approved.
    - The message is "Approved 3 experiments.", "Approved 1 experiment." or "Nothing was approved." If any were left out, it gives each one's title, as it was listed, with the reason, and stays until it's dismissed.
16. No part of an unsaved edit is undone by Back or a reload without its owner being told.
    - An edit or a new proposal stays on the device until it's saved, canceled or discarded, or has been left for six months. All of it comes back when its form next opens, under a notice, and beside whatever has been saved since. Another tab only offers to continue it. There's no notice if nothing was changed.
    - If it can't come back, since its experiment is over, the screen says that it wasn't saved and lists what was typed. If the device can't store it, the page says so at once, and the browser asks before a reload.
17. The queue and "Approve all" always show that a proposal was sent back, unless it has been approved since.
    - An analyst who sends one back has to say why. That works on an approved one too, and takes it off the calendar. Its owner returns it to the queue by editing it, or by asking again.
    - Its card, ready or blocked, then says who last sent it back and why. The confirmation of "Approve all" names it, and confirming approves it.
18. A word that a row of the board shows finds that row.
    - A row has to have every word that's typed, whole or as part of one, whatever its case or accents. So `Sul` doesn't find "All of Brazil". A first day is also found as 2027-03-08.

| Who | May see | May do |
|-|-|-|
| A visitor | Only the sign-in form | Nothing. People join by invitation |
| A member | Every experiment, clash and history, and the calendar | Propose experiments, edit and withdraw their own, and comment on any |
| An analyst | That, and everyone's email address | That, and approve or send back other people's experiments. Disable and enable members, and delete a member's invitation |
| An admin | The same | That, and invite people and give out roles |

## Other rules
### Audiences and buckets
- The plans are Free, Plus, Premium and Business. The regions are Brazil's five.
- An account's age is counted in days, afresh on each day, so customers grow into and out of an audience.
- Days are Brasília's, wherever the reader is. A range of days, ages or buckets includes both of its ends.
- A range of buckets that's backward, lacks an end or goes outside 0 to 99 is refused at its field, and so is a control that overlaps its own trial. A control with both ends blank is no control, but the trial can't be left blank.
- An experiment that was saved or proposed with no buckets has trial 0–99 and no control. The form starts with those, or with the original's for a follow-up.
- Buckets and each group's share are shown wherever an audience is. The board and the calendar leave them out for trial 0–99.

### Settings and values
- There's no list of the product's settings. The app suggests the keys in use and points out a new one, but can't know that it's misspelled. A key is in use while any experiment that hasn't been withdrawn has it, even one that has finished or been sent back.
- Values are compared exactly, so "Green" clashes with "green", and so does a doubled space or an accent that's encoded another way. That can show a clash that nobody can see the reason for, but never hides one.
- A value can't go to review with a space of any kind at either end, even one that doesn't show.

### Clashes
- Two experiments on one setting clash if, on some day, a customer is in both trial groups and the values differ, or is in one's control group and the other's trial group, whatever the values are. Sharing a control group is no clash. No trial value counts as the usual one, not even the word "usual".
- A clash with an approved experiment blocks approval. One between two proposals is a warning, and whichever is approved first blocks the other. A proposal whose owner has left is shown as a clash until its last day.
- Withdrawn experiments and days that have passed are left out of the clashes that are shown.
- A pair has one clash card, which names just the buckets that are caught. Its example is in the lowest of them, and has a made-up name and town.
- If the form's clash check takes over a second, its last answer is hidden until the new one comes.

### Ways out
- At most six are offered, with those that leave the fewest blocking clashes first.
- One narrows the buckets, for each rival. Each range keeps its longest unbroken stretch that isn't caught with that rival, the lowest on a tie. It isn't offered if either range would be left empty.
- "Move" slides both ranges by the same amount, to the lowest buckets that leave no clash, or failing that no blocking clash. It comes before a postponement that does as well.
- A running experiment can be offered "Postpone", but never "Move" or "Start later".

### Edits, comments, the calendar and the lookup
- A save that changes nothing, or only the order in which boxes were ticked, isn't an edit.
- If an experiment is approved, is sent back or reaches its first day while its owner has the editor open, their next Save is refused and says so, since the edit may now do something else to its approval.
- Anyone can comment, even on an experiment that's over. A comment can't be edited or removed.
- The calendar shows experiments as they stand now. What one was before an edit is in its history.
- A customer can be looked up for today or later. The lookup starts at bucket 0, and lists an experiment only if they're in one of its groups. A control group alone means the usual value.

### Accounts
- An account is taken to be a person. Names needn't differ, and every admin who comes from ADMIN_EMAIL is called Admin.
- Until an invitation expires, "Forgot your password?" mails its address another link, which lasts no longer.
