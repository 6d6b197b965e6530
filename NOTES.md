# Notes

## Open questions
- **Is a prepayment asked of someone whose capacity lacks a paper that can't be supplied later?** It is today, as it is for a late appeal. They act in a capacity that the rules list, so they aren't told that they have no standing, and only the paper goes to a judge.
- **Does a reminder that replaces a decision lower it to the sum of the decision that it repeats?** Say that A charges 10,400, and is replaced by a reminder that demands the same, but repeats R, which charges 10,000. A is a decision on the way, so a challenge to it is registered for 10,000. Rule 8 holds there only because R counts as A's replacement.

## Rules that must always hold
1. One defective challenge never blocks a valid one in the same filing, and a defective part never blocks a valid one, even in the same challenge.
2. When disputed delivery dates give different answers on lateness, the question goes to a judge.
3. Each disputed amount counts once toward the track threshold.
4. A challenge is registered only if it has no defect, and nobody is turned away without a judge.
5. A challenge is registered only against the decision that was in force on the day of filing.
6. Nobody loses a day of their time limit, and no limit ends on a day when the registry is closed.
7. The appellant gets one list, with every defect on it once.
8. A registered challenge loses disputed money only where a replacement lowered or cancelled it.
9. An appellant who does just what the letter says pays nothing twice, and gets no second list for want of a signature. A second list may come in only three ways. An unlinked challenge or part may get one about its decision's papers. Correcting a citation or the name of a charge may bring one for what depends on that answer, such as a prepayment. If the report says that the track may change, one may ask for the rest of the fee.
10. Each debt that a challenge disputes is in exactly one part, unless nothing of it is left to dispute, and is registered only against the decision in force for that debt.
11. The list has at most one line about the fee, and it asks for exactly the assigned track's fee, less what has been paid.
12. A part is never dropped if its decision has been replaced since the filing.
13. Nobody is asked to prepay on a decision that has been replaced, or against which they have no standing.

## Other rules
- SPEC.md names no jurisdiction, so every period, paper, fee and threshold comes from the registry's rules.
- A file that's malformed is refused whole: an unknown field, a repeated id, an impossible date, a negative amount or no challenge. So a data-entry mistake in one challenge stops the whole screening, with a message that gives its place. A reference that leads nowhere only affects the challenges that depend on it.
- A defect of the filing itself, such as an unsigned form or an unpaid fee, is a defect of every challenge. "The fee" has the one exception.
- Citing a replaced notice or a reminder isn't a defect in itself. Standing, time and papers are tested against the linked decision, and a reminder doesn't restart the time.
- Citing no notice, an unknown notice or an unknown charge is curable. A citation that's empty or only white space is the same as none.
- A judge gets a chain of notices that's broken, circular, out of order or split, and a decision that was issued or replaced after the filing. A chain is out of order if a replacement is older than what it replaces, or a reminder is older than what it repeats.
- A judge gets a kind of notice or a method of delivery that the rules don't know, and delivery evidence dated before the notice or after the screening.
- One account of delivery is enough, whoever gives it and however old the notice, unless the registry enters another.
- If nothing shows when a decision was delivered, the challenge is in time if it would be with delivery on the day of issue. Otherwise the appellant is asked for evidence.
- An appeal that's late by every date goes to a judge too. It's called late only if all the evidence is sound, and otherwise the judge is told that timeliness depends on that evidence. A denial of receipt matters only if the appeal may be late.
- A period leaves out the day of the event. One in months ends on the same day number, or on the last day of a shorter month. A deemed day of delivery isn't moved off a closed day.
- A missing or unfinished review needs a judge. A request for review doesn't carry over to an amended notice, and is ignored for a kind that needs no review.
- A review decision cures a late request for review, so the request's date isn't tested, even if the delivery dates conflict.
- An appeal against silence is open from the day after the authority's time ends. It needs a request for review that was in time, under the same rules of delivery.
- Standing belongs to an addressee, or to someone who acts for one in a capacity that the rules list. Anyone else goes to a judge. Of several capacities, the list asks for the one with the fewest different defects, and prefers one that needs no judge.
- A challenge's debts are those in its `disputes`, or else those that the cited notice lists. If that lists none, they're those of the first notice with `by_debt` on its way, or else the decision's. After them come any that were left out on the way to that notice, in the order in which the notices on the way first list them, reminders included. With no `disputes`, each is disputed at the linked decision's amount.
- A disputed sum is cut to what the linked decision charges. If nothing is left, the challenge goes to a judge.
- A challenge also goes to a judge if it disputes a sum that only reminders demand: more than any decision on its way charges. That part doesn't count toward the track. So a challenge to the whole of a reminder that adds a fee goes to a judge.
- A notice that `restates` another is a reminder, and decides no sum, even once it's replaced. Of the cited notice's replacement, and that one's, and so on up to the day of filing, the last to list the debt may lower the demand, but never raises it.
- A debt that's left out gets the defect for such a demand as well only if the sum is also more than any replaced notice on the way lists.
- Only the cited notice's sums give that defect. If it lists nothing, a sum that only a later reminder demands keeps its part from being dropped, but doesn't keep it from being registered. That reminder's own replacements may lower it.
- A replacement cancels a debt only by listing it at 0.00. If the linked decision doesn't list one of a challenge's debts, the last replaced notice on the way that does list it settles the matter, whatever the cited notice lists: above 0.00, the debt is left out, and the challenge goes to a judge, and keeps its other defects. The sum counts toward neither the track nor a prepayment, and the report says that the track may change.
- A debt that `disputes` names at 0.00 is never left out. A charge is unknown if neither the cited notice nor the decision lists it, and it isn't left out.
- Every challenge that links to a decision counts toward the track, even a defective one. If the registered ones alone would give another track, the report names that one too.
- The registry must use one id for each debt. If two challenges dispute different sums of one charge, they overlap, and the larger counts. To have two parts add up, the registry lists them as two charges.
- The payments are one fee for the whole filing, and any prepayments that the rules demand.
- A prepayment is a percentage of the whole of each disputed charge, rounded up to a cent. Money paid on one charge doesn't count for another.
- A challenge whose decision has been replaced since the filing, or against which the appellant has no standing, gets no item about a prepayment or its waiver. It still counts toward the track and the fee. Lacking only a capacity's papers isn't a lack of standing here.
- If decisions in force ask for different prepayments on one debt, the list has a line for each shortfall, beside its own challenges. Where the corrections have more than one, each adds that one payment of the largest meets them all. A sum that a judge is asked to waive isn't among them, and the JSON has no such sentence.
- A shortfall is curable, unless a waiver was asked for, which needs a judge. For the fee, the request counts only among the filing's papers. For a prepayment, it also counts among the challenge's own, or those of any notice on the way from the cited one to the linked decision, both included. Another challenge's papers never count.
- The request for a missing paper that's curable and needs a signature ends in ", signed." In the JSON, every `missing_paper` has `needs_signature`.
- A paper that the rules ask for twice for one purpose has one request, and needs a signature if either says so, even one that isn't curable. The filing's papers and a representative's serve one purpose.
- Papers and payments count until the day of screening, but a paper that isn't curable only until the day of filing.
- A screening has no memory, so a later one registers a correction however late it came. The registry itself refers an appellant who missed the day for corrections.
- A deadline after the year 9999 is never missed, and a total too large to state takes the top track. Neither appears in the JSON.

## The fee
- The fee is the entry in `by_track` for the track that the report assigns, even if the report says that the track may change. A track with no entry costs `amount`. An entry may be any amount, even 0.00, or less than a lower track's.
- Where an entry gave the fee, the line about a shortfall or its waiver ends "for the standard track", and in the JSON that defect has `track`. That's so even if the entry equals `amount`.
- A shortfall doesn't hold up the challenges and parts that have no other defect, if what has been paid covers the fee of the track that they'd have by themselves, all together. They're registered, and the line names only the others. If it doesn't cover that, the line names them all.
- An empty `by_track` is none. The rules are refused if it has a negative amount, or names a track that they don't have.

## Parts
- A debt's entry in a notice's `by_debt` is read as if it were the notice's own `replaced_by`, `restates` and `review_requested_on`. A debt with no entry has none of the three, and an empty `by_debt` is none.
- A file is refused if `by_debt` names a debt that its notice doesn't list, or the notice also has one of the three itself. An empty `replaced_by` is none.
- A challenge whose way reaches a notice with `by_debt` is screened in parts. Each debt is followed from the cited notice, and debts share a part if their entries say the same at every notice on the way. An empty entry says the same as none, and neither order nor repetition in `replaced_by` says anything.
- Unknown charges whose way ends at a notice with `by_debt` form their own part there. It's unlinked, so that notice isn't tested for it, and the appellant is asked which charge is disputed.
- Every rule above that speaks of a challenge holds of each part. A part has the challenge's citation and papers, but only its own debts.
- A part that would be referred for having nothing in dispute is dropped with all its defects, unless it has a debt that's left out, a sum that only reminders demand, conflicting delivery dates or a decision that has been replaced since the filing. If every part has nothing in dispute, no debt left out and no such sum, all are kept.
- If several parts remain, they're numbered 1.1, 1.2 and so on, by where their first debts stand among the challenge's. A lone part keeps the challenge's plain number.
- A draft that has defects says which debts each numbered part concerns, in one block after its title, and in the challenge's order.

## Warnings
- A debt gets a warning if a linked decision charges it above 0.00 and was in force for it on the day of filing, the cited notice doesn't list it, and it's among the debts of no challenge in the filing, even an unlinked one. A dropped part's decision counts too, and so does one that has been replaced since the filing.
- There's one warning for each such decision and debt. They go by challenge, then by part, dropped or not, and then in the decision's order.
