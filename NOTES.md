# Notes

## Open questions
The brief is silent on these. Each says what the app does until the owner decides otherwise.

- **Which plans are there?** Free, Plus, Premium and Business. The regions are Brazil's five.
- **Is an account's age fixed when an experiment begins?** No. It's counted in days, afresh on each day, so customers grow into and out of an audience. If the product's app keeps someone in an experiment once they've entered, this board would miss some clashes.
- **Can a customer's plan or region change during a day?** The board assumes not. Someone who moves from Free to Plus at noon could get one approved experiment's value and then another's, unless the product's app fixes their plan and region for the day. It has to count days by Brasília's clock too, even in Manaus or Acre.
- **May an experiment be approved on its first day?** No. Otherwise one could be stopped at noon and its rival approved at one, and a customer would get both values that day.
- **Does a widened experiment go on as it was while it waits?** No. It leaves the calendar at once. To carry on past the last day without a gap, its owner proposes a follow-up.
- **Should the calendar keep the days that an experiment has run?** It doesn't. If a running one is withdrawn, sent back, widened or made to start later, it stops at once, and only its history has those days. Starting later counts as a narrowing, so it keeps the approval, and is offered as a way out.
- **Is there a list of the product's settings?** No. A setting is named by its key, such as `checkout.button_color`. The app suggests the keys in use and points out a new one, but can't know that it's misspelled.
- **Are values that look alike the same?** No. Another capital, a doubled space or an accent that's encoded another way makes another value. That can show a clash that nobody can see the reason for, but never hides one.
- **Who clears up after someone who has left?** Nobody can edit or withdraw their experiments. An analyst can send one back, but it's still shown as a clash until its last day.
- **Is an account a person?** The board assumes so. An analyst could invite a second address of their own, under any name, and approve what it proposes. Letting only admins invite would stop that. Names needn't differ, and every admin who comes from ADMIN_EMAIL is called Admin.
- **How much may one person write?** Up to 1,000 proposals, edits and comments a day. Nothing can be deleted, so someone who kept that up for weeks without being disabled could still make the board or a history too large to open. Ruling that out would take a lifetime limit, or a way for admins to remove things.

## Rules that always hold
1. Two approved experiments never give one customer different values for a setting on the same day.
2. Every example customer fits both audiences, on a day when both experiments run. No clash goes without an example.
3. Only its owner can edit or withdraw an experiment, and it never changes hands.
4. Narrowing an experiment keeps its approval.
5. Widening an experiment needs a new approval. So does another setting or value, or any day that it didn't have before.
6. Only an analyst approves an experiment, never their own, and only before its first day.
7. An analyst approves just what they were shown.
8. An experiment that has finished or been withdrawn never changes, and none is ever deleted.
9. Every change to an experiment is in its history, under the name of whoever made it, and the history is never rewritten. An entry says what really happened, and an edit's has the experiment as it was before and after.
10. A proposal has to start after today, whether it's new, edited or returned to the queue.
11. A running experiment can't be made to end before today. Its first day stays as it is, or moves to after today.
12. Nobody makes more than 1,000 proposals, edits and comments in a day. Decisions and withdrawals don't count.

| Who | May see | May do |
|-|-|-|
| A visitor | Only the sign-in form | Nothing. People join by invitation |
| A member | Every experiment, clash and history, and the calendar | Propose experiments, edit and withdraw their own, and comment on any |
| An analyst | That, and everyone's email address | That, and approve or send back other people's experiments. Invite and disable members |
| An admin | The same | That, and give out roles |

## Other rules
- Days are Brasília's, wherever the reader is. A range of days or of ages includes both of its ends.
- Values are compared exactly, so "Green" clashes with "green". Two experiments that give the same value don't clash.
- A value can't go to review with a space of any kind at either end, even one that doesn't show.
- A clash with an approved experiment blocks approval. One between two proposals is a warning, and whichever is approved first blocks the other.
- Withdrawn experiments and days that have passed are left out of the clashes that are shown.
- If a proposal's first day comes with no approval, its owner has to give it new dates.
- If an experiment is approved, is sent back or reaches its first day while its owner is editing it, their next Save is refused and says so, since the edit may now do something else to its approval.
- A running experiment can be narrowed. If it's widened, it needs a first day after today.
- Undoing a narrowing is a widening, and undoing a widening doesn't bring the approval back.
- A save that changes nothing, or only the order in which boxes were ticked, isn't an edit.
- Changing only the title or the hypothesis keeps an approval.
- An analyst who sends an experiment back has to say why. That works on an approved one too, and takes it off the calendar. Its owner returns it to the queue by editing it, or by asking again.
- The calendar shows experiments as they stand now. What one was before an edit is in its history.
- A proposal that's never approved moves to the board's Past tab after its last day. Its owner can still give it new dates.
- If the form's clash check takes over a second, its last answer is hidden until the new one comes.
- At most six ways out are offered, with those that leave the fewest blocking clashes first. An example's name and town are made up.
- A customer can be looked up for today or later, but not for a day that has passed.
- Anyone can comment, even on an experiment that's over. A comment can't be edited or removed.
