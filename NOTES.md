# Notes

README.md explains the words that are used here. A rule that speaks of a challenge holds of each of its parts too.

## Rules that must always hold
1. One defective challenge never blocks a valid one in the same filing, and a defective part never blocks a valid one, even in the same challenge.
2. When disputed delivery dates give different answers on lateness, the question goes to a judge.
3. Each disputed amount counts once toward the track threshold.
4. A challenge is registered only if it has no defect, and nobody is turned away without a judge.
5. Each debt that a challenge disputes is in exactly one part, unless nothing of it is left to dispute, and is registered only against the decision that was in force for it on the day of filing.
6. Nobody loses a day of their time limit, and no limit ends on a day when the registry is closed.
7. The appellant gets one list, with every defect on it once.
8. A registered challenge loses disputed money only where a replacement lowered or cancelled it.
9. An appellant who does just what the letter says pays nothing twice, and gets no second list for want of a signature. A second list may come in only three ways. An unlinked challenge or part may get one about its decision's papers. Correcting a citation or the name of a charge may bring one for what depends on that answer, such as a prepayment. If the report says that the track may change, one may ask for the rest of the fee.
10. The list has at most one line about the fee, and it asks for exactly the assigned track's fee, less what has been paid.
11. A part is never dropped if its decision has been replaced since the filing.
12. Nobody is asked to prepay on a decision that has been replaced, or against which they have no standing.

## Other rules

### Finding the decision
- Citing a replaced notice or a reminder isn't a defect in itself. Standing, time and papers are tested against the linked decision, and a reminder doesn't restart the time.
- Citing no notice or an unknown notice is curable. A citation that's empty or only white space is the same as none.
- A judge gets a way that's broken, circular, out of order or split, a decision that was issued or replaced after the filing, and a kind of notice that the rules don't know. A way is out of order if a replacement is older than what it replaces, or a reminder is older than what it repeats.
- A reference that leads nowhere only affects the challenges that depend on it.

### Standing
- Standing belongs to an addressee, or to someone who acts for one in a capacity that the rules list. Anyone else goes to a judge.
- Of several capacities, the list asks for the one with the fewest different defects, and prefers one that needs no judge.

### Delivery and time limits
- A period leaves out the day of the event. One in months ends on the same day number, or on the last day of a shorter month. A deemed day of delivery isn't moved off a closed day.
- One account of delivery is enough, whoever gives it and however old the notice, unless the registry enters another.
- If nothing shows when a decision was delivered, the challenge is in time if it would be with delivery on the day of issue. Otherwise the appellant is asked for evidence.
- Evidence is unsound, and goes to a judge, if the rules don't know its method of delivery, or it's dated before the notice or after the screening.
- An appeal that's late by every date goes to a judge too. It's called late only if all the evidence is sound, and otherwise the judge is told that timeliness depends on that evidence. A denial of receipt matters only if the appeal may be late.
- A deadline after the year 9999 is never missed, and doesn't appear in the JSON.

### Prior review
- A missing or unfinished review needs a judge. A request for review doesn't carry over to an amended notice, and is ignored for a kind that needs no review.
- A review decision cures a late request for review, so the request's date isn't tested, even if the delivery dates conflict.
- An appeal against silence is open from the day after the authority's time ends. It needs a request for review that was in time, under the same rules of delivery.

### Papers and corrections
- A defect of the filing itself, such as an unsigned form or an unpaid fee, is a defect of every challenge. The one exception is under "The fee".
- Papers and payments count until the day of screening, but a paper that isn't curable only until the day of filing.
- The request for a missing paper that's curable and needs a signature ends in ", signed." In the JSON, every `missing_paper` has `needs_signature`.
- A paper that the rules ask for twice for one purpose has one request, and needs a signature if either says so, even one that isn't curable. The filing's papers and a representative's serve one purpose.
- A screening has no memory, so a later one registers a correction however late it came. The registry itself refers an appellant who missed the day for corrections.

### A challenge's debts and sums
- A challenge's debts are those in its `disputes`, or else those that the cited notice lists. If that lists none, they're those of the first notice with `by_debt` on its way, or else the decision's. After them come any that were left out on the way to that notice, in the order in which the notices on the way first list them, reminders included.
- With no `disputes`, each debt is disputed at the linked decision's sum. A sum in `disputes` is cut to what that decision charges. If nothing is left, the challenge goes to a judge.
- A charge in `disputes` is unknown if neither the cited notice nor the decision lists it, and it isn't left out. That's curable.

### Debts that are left out
- A debt is left out if the linked decision doesn't list it, and the last replaced notice on the way that does list it has it above 0.00, whatever the cited notice lists. So a replacement cancels a debt only by listing it at 0.00. A debt that `disputes` names at 0.00 is never left out.
- A challenge with such a debt goes to a judge, and keeps its other defects. The sum counts toward neither the track nor a prepayment, and the report says that the track may change.

### Sums that only reminders demand
- A reminder decides no sum, even once it's replaced. So a challenge goes to a judge if it disputes more of the cited notice's sum than any decision on its way charges, as does a challenge to the whole of a reminder that adds a fee. The excess doesn't count toward the track. A debt that's left out has this defect as well only if the sum is also more than any replaced notice on the way lists.
- A notice's replacements may lower its demand, but never raise it. Of its replacement, and that one's, and so on up to the day of filing, the last to list the debt counts.
- If the cited notice lists nothing, a sum that only a later reminder demands keeps its part from being dropped, but doesn't keep it from being registered.
- If a reminder replaces a decision, the decision that it repeats counts as the replacement, and may lower the sum.

### Parts
- A challenge whose way reaches a notice with `by_debt` is screened in parts. A part has the challenge's citation and papers, but only its own debts.
- Each debt is followed from the cited notice, and debts share a part if their entries say the same at every notice on the way. An empty entry says the same as none, and neither order nor repetition in `replaced_by` says anything.
- Unknown charges whose way ends at a notice with `by_debt` form their own part there. It's unlinked, so that notice isn't tested for it, and the appellant is asked which charge is disputed.
- A part is won if it would be referred for having nothing in dispute, and has no debt that's left out and no sum that only reminders demand. A won part is dropped with all its defects, unless it has conflicting delivery dates or its decision has been replaced since the filing. If every part is won, all are kept.
- If several parts remain, they're numbered by where their first debts stand among the challenge's. A lone part keeps the challenge's plain number.
- A draft that has defects says which debts each numbered part concerns, in one block after its title, and in the challenge's order.

### The track
- Every challenge that links to a decision counts toward the track, even a defective one. If the registered ones alone would give another track, the report names that one too.
- If two challenges dispute different sums of one debt, they overlap, and the larger counts. To have two sums add up, the registry lists them as two debts.
- A total that's too large to state takes the top track, and doesn't appear in the JSON.

### The fee
- The filing has one fee, which is that of the assigned track even if the report says that the track may change. An entry in `by_track` may be any amount, even 0.00, or less than a lower track's.
- Where an entry gave the fee, the line about a shortfall or its waiver names the track, and so does the JSON, even if the entry equals `amount`.
- A shortfall doesn't hold up the challenges that have no other defect, if what has been paid covers the fee of the track that they'd have by themselves, all together. They're registered, and the line names only the others. If it doesn't cover that, the line names them all.
- A shortfall is curable, unless a waiver was asked for among the filing's own papers, which needs a judge.

### Prepayments
- A prepayment is a percentage of the whole of each disputed charge, rounded up to a cent. Money paid on one debt doesn't count for another.
- A shortfall is curable, unless a waiver was asked for, which needs a judge. The request counts among the filing's papers, the challenge's own, or those of any notice on its way, both ends included. Another challenge's papers never count.
- A challenge that rule 12 excuses gets no item about a prepayment or its waiver, but still counts toward the track and the fee. A late appeal isn't excused.
- Someone who claims a capacity that the rules list is asked to prepay, even if a paper for it is missing or can't be supplied later.
- If decisions in force ask for different prepayments on one debt, the list has a line for each shortfall, beside its own challenges. Where the corrections have more than one, each adds that one payment of the largest meets them all. A sum that a judge is asked to waive isn't among them, and the JSON has no such sentence.

### Warnings
- A debt gets a warning if a linked decision charges it above 0.00 and was in force for it on the day of filing, the cited notice doesn't list it, and it's among the debts of no challenge in the filing, even an unlinked one. A dropped part's decision counts too, and so does one that has been replaced since the filing.
- There's one warning for each such decision and debt. They go by challenge, then by part, dropped or not, and then in the decision's order.

### Reading the input
- A file that's malformed is refused whole: an unknown field, a repeated id, an impossible date, a negative amount or no challenge. So a data-entry mistake in one challenge stops the whole screening, with a message that gives its place.
- An empty `by_track`, `by_debt` or `replaced_by` is the same as none.
