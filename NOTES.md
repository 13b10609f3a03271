# Notes

## Open questions
None.

## Rules that always hold
1. Two approved experiments never give one customer different values for a setting on the same day.
2. Every example customer is really caught between both experiments, bucket included, on a day when both run. No clash is missed, or goes without an example.
3. Only its owner can edit or withdraw an experiment, and it never changes hands.
4. Narrowing an experiment keeps its approval. That includes shrinking either range of buckets, or dropping the control.
5. Widening an experiment needs a new approval. So does another setting or value, any day that it didn't have before, or putting anyone in a group that they weren't in, even from its other group.
6. Only an analyst approves an experiment, never their own, and only before its first day. Otherwise one could be stopped at noon and its rival approved at one, and a customer would get both values that day.
7. An analyst approves just what they were shown.
8. An experiment that has finished or been withdrawn never changes, and none is ever deleted.
9. Every change to an experiment is in its history, under the name of whoever made it, and the history is never rewritten. The name on an entry never changes. An entry says what really happened, and an edit's has the experiment as it was before and after.
10. A proposal has to start after today, whether it's new, edited or returned to the queue.
11. A running experiment can't be made to end before today. Its first day stays as it is, or moves to after today.
12. Nobody makes more than 1,000 proposals, edits and comments in a day. Decisions and withdrawals don't count.
13. Nobody stops a running experiment from the page without first being told that it will stop.
14. Only an admin can invite someone, or invite them again.
15. A customer in an approved experiment's control group gets no approved trial value for that setting on that day.
16. Only an analyst or an admin can use "Approve all".
17. The number in its message is the number that this press approved, and every other proposal that its confirmation listed is named as left out.
18. No part of an unsaved edit is undone by Back or a reload without its owner being told.
19. The queue and "Approve all" always show that a proposal was sent back, unless it has been approved since.
20. A word that a row of the board shows finds that row.

| Who | May see | May do |
|-|-|-|
| A visitor | Only the sign-in form | Nothing. People join by invitation |
| A member | Every experiment, clash and history, and the calendar | Propose experiments, edit and withdraw their own, and comment on any |
| An analyst | That, and everyone's email address | That, and approve or send back other people's experiments. Disable and enable members, and delete a member's invitation |
| An admin | The same | That, and invite people and give out roles |

## Other rules
- The plans are Free, Plus, Premium and Business. The regions are Brazil's five.
- An account's age is counted in days, afresh on each day, so customers grow into and out of an audience.
- Each customer is in a bucket from 0 to 99. An experiment's trial group is its audience in its trial buckets, and gets its value. Its control group, if it has one, is its audience in its control buckets, and is promised the usual value on the same days.
- A range of buckets that's backward, lacks an end or goes outside 0 to 99 is refused at its field, and so is a control that overlaps its own trial. In the form, a control with both ends blank is no control, but the trial can't be left blank.
- An experiment that was saved or proposed with no buckets has trial 0–99 and no control. The form starts with those, or with the original's for a follow-up.
- Buckets and each group's share are shown wherever an audience is. The board and the calendar leave them out for trial 0–99.
- There's no list of the product's settings. A setting is named by its key, such as `checkout.button_color`. The app suggests the keys in use and points out a new one, but can't know that it's misspelled. A key is in use while any experiment that hasn't been withdrawn has it, even one that has finished or been sent back.
- Days are Brasília's, wherever the reader is. A range of days, ages or buckets includes both of its ends.
- Values are compared exactly, so "Green" clashes with "green", and so does a doubled space or an accent that's encoded another way. That can show a clash that nobody can see the reason for, but never hides one.
- Two experiments on one setting clash if, on some day, a customer is in both trial groups and the values differ, or is in one's control group and the other's trial group, whatever the values are. Sharing a control group is no clash. No trial value counts as the usual one, not even the word "usual".
- A pair has one clash card, which names just the buckets that are caught. Its example is in the lowest of them.
- A value can't go to review with a space of any kind at either end, even one that doesn't show.
- A clash with an approved experiment blocks approval. One between two proposals is a warning, and whichever is approved first blocks the other.
- "Approve all" is offered, with the count, when two or more proposals are ready. Its confirmation lists their titles in the queue's order, and that list doesn't change while it's open. Each that's approved gets the ordinary entry in its history.
- Of two ready proposals that clash, it approves the first in the queue, which is the one that starts sooner, and then the older. It names the other as left out.
- It leaves out any that the proposal's own Approve would refuse by then, and the rest go ahead. That's one that has been withdrawn, sent back, approved or edited in any way (rule 7), has reached its first day (rule 6), or clashes with an approved experiment, even one that this press approved (rule 1).
- If any that it lists has a clash, the confirmation says that only the first of two rivals is approved. It always names those that were added or edited since the screen was opened, reloaded or returned to, which the analyst may not have read.
- Its message is "Approved 3 experiments.", "Approved 1 experiment." or "Nothing was approved." If any were left out, it gives each one's title, as it was listed, with the reason, and stays until it's dismissed.
- Withdrawn experiments and days that have passed are left out of the clashes that are shown.
- If a proposal's first day comes with no approval, its owner has to give it new dates.
- If an experiment is approved, is sent back or reaches its first day while its owner has the editor open, their next Save is refused and says so, since the edit may now do something else to its approval.
- An unsaved edit stays on the device, as a new proposal does, until it's saved, canceled or discarded, or has been left for six months. Whenever the editor next opens, all of it comes back, under a notice that it hasn't been saved, and beside whatever has been saved since. Another tab only offers to continue it. There's no notice if nothing was changed.
- If an edit can't come back, since its experiment is over, the screen says that it wasn't saved and lists what was typed. If the device can't store it, the page says so at once, and the browser asks before a reload.
- If an experiment begins while someone is sending it back or withdrawing it, their next press is refused and says so, since they haven't been warned that it will stop.
- A widened experiment leaves the calendar at once, and doesn't go on as it was while it waits.
- A running experiment can be narrowed. If it's widened, as by adding a control, it needs a first day after today, and the refusal says that a follow-up lets it carry on without a break.
- A running experiment stops at once if it's withdrawn, sent back or given a later first day, and then only its history has the days that it ran. A later first day alone is a narrowing, so it keeps the approval.
- Before that, the editor's clash check, a way out's button and its confirmation, and Send back all warn: "It's running. This stops it today, and the days that it has run leave the calendar." Withdraw has its own warning. There's none for an experiment that hasn't begun, a narrowing that keeps the first day, or an edit that can't be saved.
- "Start later" isn't offered for a running experiment. "Postpone" is, and its owner can type a later first day.
- Undoing a narrowing is a widening, and undoing a widening doesn't bring the approval back.
- A save that changes nothing, or only the order in which boxes were ticked, isn't an edit.
- Changing only the title or the hypothesis keeps an approval.
- An analyst who sends an experiment back has to say why. That works on an approved one too, and takes it off the calendar. Its owner returns it to the queue by editing it, or by asking again.
- Until it's next approved, its card in the queue, ready or blocked, says who last sent it back and why, and the confirmation of "Approve all" names it as sent back. Confirming still approves it.
- The calendar shows experiments as they stand now. What one was before an edit is in its history.
- The board's search goes by the words shown, so `Sul` doesn't find "All of Brazil". A row has to have every word that's typed, whole or as part of one, whatever its case or accents. A first day is also found as 2027-03-08.
- A proposal that's never approved moves to the board's Past tab after its last day. Its owner can still give it new dates.
- If the form's clash check takes over a second, its last answer is hidden until the new one comes.
- At most six ways out are offered, with those that leave the fewest blocking clashes first. An example's name and town are made up.
- One way out narrows the buckets, for each rival. Each range keeps its longest unbroken stretch that isn't caught with that rival, the lowest on a tie. It isn't offered if either range would be left empty.
- Another slides both ranges by the same amount, to the lowest buckets that leave no clash, or failing that no blocking clash. It isn't offered for a running experiment, and it comes before a postponement that does as well.
- A customer can be looked up for today or later, but not for a day that has passed. The lookup starts at bucket 0, and lists an experiment only if they're in one of its groups. A control group alone means the usual value.
- Anyone can comment, even on an experiment that's over. A comment can't be edited or removed.
- Nobody can edit or withdraw the experiments of someone who has left. An analyst can send one back. A leaver's proposal blocks nothing, but is shown as a clash until its last day.
- An account is taken to be a person. Names needn't differ, and every admin who comes from ADMIN_EMAIL is called Admin.
- An invitation that has been sent works whoever sent it. Until it expires, "Forgot your password?" mails its address another link, which lasts no longer.
- Nothing can be deleted, so rule 12 only slows a flood. Someone who kept it up for weeks without being disabled could make the board or a history too large to open.
