# Reviews

## 2027-01-07

I read the code and its claims, and tried these on the built command:
- The edges of the fee by track, with late, curable and waived challenges beside valid ones.
- Chains of reminders and replacements, won years, and unknown charges.
- Odd amounts, dates and names, repeated keys, files that are cut short, doubled, linked or piped, and a full disk.
- 3,000 random rules and filings. None panicked or repeated a line, and each line about the fee was exact. Sending the papers and money that a letter asked for never brought another such request.
- Six shapes of filing with 40,000 challenges or debts, and a chain and a circle of 2,000 notices. Each took under half a second.

The cases below use example/rules.json. The addressee files T on 2026-03-09 and pays the fee of 50, and the screening is on 2026-03-13. The papers are complete, and each notice was posted on its day of issue.

### Bugs

**1. A sum that only reminders demand drops out of the appeal if the reminder was reissued.**
- Input: R, a review decision of 2026-02-10, charges 10,000 of tax21. M1, a reminder of 2026-02-20, has `"restates": "R"` and `"replaced_by": ["M2"]`, and demands 10,400 of tax21. M2, of 2026-02-25, also restates R, and still demands 10,400. The challenge cites M1, either with no `disputes` or with `{"tax21": 10400}`.
- Right answer: refer it to a judge, as the program does if M1 has no `replaced_by`, or if the challenge cites M2. No decision charges the 400, and nothing has withdrawn it. NOTES.md says that "a challenge to the whole of a reminder that adds a fee goes to a judge", and README.md said that a sum is lost only if a later notice that's no mere reminder lowers it. (The words "or replaced notice" in the same rule of NOTES.md, and rule 8, are loose enough to allow this case.)
- What it did: it registered the challenge for 10,000.00, and printed `No defects were found in T.`

**2. An appellant who does just what the letter says gets a second list, for a prepayment.**
- Input: P, a penalty of 2026-02-20, charges 1,000 of pen, and nothing has been prepaid. The challenge cites P, with `"disputes": {"pne": 1000}`. It's linked to P, and the only item is `Notice P has no charge "pne". Say which one you dispute.` The appellant answers "pen", and the filing is screened again.
- Right answer: no second list, or a first one that warns of the prepayment. Rule 9 in NOTES.md allows a second list only for an unlinked challenge's papers, or for the rest of the fee.
- What it did: it drafted a second list, with `Pay the 100.00 that is outstanding of the prepayment on pen.` The same happens once a wrong citation is corrected to P. The owner may prefer to widen rule 9.

### For the owner to decide

Each of these follows NOTES.md or a gap that README.md names, but could hurt someone. The cases about the fee use `"by_track": {"standard": 200, "complex": 500}`.

1. **A won year that's charged again after the filing vanishes.** A's `by_debt` sends tax21 to R, and tax22 to S, which lists it at 0.00. On 2026-03-11, S2 replaces S and charges 7,000 of tax22. The challenge to A is registered for tax21 with no defects, and the report never mentions tax22 or S2. Any other replacement after the filing goes to a judge. Should it keep the part from being dropped?
2. **A debt that the review decision adds isn't appealed.** A charges 8,000 of tax, and R replaces it with that and a penalty of 5,000. A challenge to the whole of A is registered against R for 8,000, on the small claims track, with no defects. Nobody is told of the 5,000, while the time to appeal it runs out.
3. **Citing a reminder that lists no sums hides a debt that's left out.** A charges tax21 and tax22, and its replacement lists only tax21. A challenge to A goes to a judge. One to a reminder of A with empty `charges` is registered for tax21, with no defects.
4. **A late challenge can still cost a nearly valid one a great deal.** This belongs with the open question in NOTES.md. Challenge 1 is for 8,000, and a late one is for 300,000. With 49.99 paid, the letter asks for 450.01 for "challenges 1, 2", though 0.01 would register challenge 1. With 50 paid and a waiver asked for, a challenge 1 that lacks only its grounds goes to a judge, though it would only need a correction by itself.
5. **Curing one challenge can hold up another that was registered.** With 50 paid, one for 8,000 is registered beside one for 6,000 that lacks its grounds, and the letter says `None of this holds up challenge 1.` If the grounds arrive without the 150, the next screening holds up both.
6. **Three slips by the registry give a wrong letter with no warning.** A prepayment that's entered under an id that no notice lists is ignored, so the appellant is asked to pay it again. A debt of 8,000 with two ids counts twice, which now also asks for 150 more of the fee. And a deadline in a year with no `holidays` can end on one: the example's rules call an appeal of 2027-01-04 late, "after the last day, 2027-01-01".
7. **A track that's named "fast track"** gives `the filing fee for the fast track track`.

## 2027-01-07, second review

**I found no new bug.** The code hasn't changed, so the two above are still open. I read it again, and tried what the first review doesn't list:
- 60,000 challenges against a separate count of the deadlines, with ends of months, leap years, odd calendars, appeals against silence, denied receipt and conflicting deliveries. Every deadline and recommendation agreed.
- 4,000 random filings of five linked notices, many with `by_debt`. Shuffling the fields and lists, or making every challenge twice, changed no decision, sum or recommendation. The draft's items named the same challenges as the JSON's.
- 2,312 inputs with one field removed, null, negative or of the wrong type. Also periods in two units, huge periods, other encodings, a million opening brackets, and Unicode's line breaks and direction marks in an id.
- The library from another project: README.md's `draft_letter`, `screen_challenge`, and reading back the JSON that it writes, with a part 5.10.
- Five more shapes of filing with 10,000 challenges, capacities or debts. The slowest, 10,000 notices that each repeat themselves, took under 3 seconds.

### For the owner to decide

Each of these follows NOTES.md, but could hurt someone. The setting is that of the first review. The first four end in `No defects were found in T.`

1. **A won year that a later reminder still demands is dropped.** A's `by_debt` sends tax21 to R, and its 7,000 of tax22 to S, of 2026-02-20, which lists it at 0.00. M, a reminder of 2026-03-02, restates A, and still demands the 7,000. A challenge to M is registered for tax21, and the report never mentions tax22. If the registry enters M as restating R and S, debt by debt, tax22 goes to a judge.
2. **One debt can have two decisions in force.** A is replaced by both R, for 8,000, and S, for 7,000 of the same debt. That's a split for a judge only if a challenge cites A. Challenges that cite R and S are both registered.
3. **A new decision that replaces the cited reminder after the filing goes unmentioned.** M restates R, for 8,000. On 2026-03-11, the review decision X replaces M, and charges 18,000. The challenge to M is registered against R.
4. **One mistyped year registers an appeal that's eleven months late.** R was issued on 2025-03-10, and its posting is entered as 2026-03-10. That's the day after the appeal was filed with a copy of R. Should evidence that's dated after the filing go to a judge, as it does if it's dated after the screening?
5. **A forgotten `replaced_by` opens an appeal against silence.** A review of A was requested on 2025-06-20. R, a review decision of 2025-09-01 on the same debt, is on file, but A doesn't name it. The challenge to A is registered, even beside one to R that's five months late. Should another unreplaced decision on the same debt give a warning? That would also cover 2 and 3.
6. **The letter can ask for a large prepayment on a debt that the appellant doesn't owe.** P is a penalty of 300,000, and on 2026-03-11 P2 replaces it and lists it at 0.00. The challenge is referred, but the appellant is still told to `Pay the 30,000.00 that is outstanding of the prepayment on pen.` by 2026-04-07. The same happens if P is addressed only to someone else.
7. **A collecting demand's own costs raise the fee.** M restates 6,000 of R and 4,000 of S through `by_debt`, and adds 25 of costs, which have no entry. The costs go to a judge, but count toward the track, so the letter asks for 150 more of the fee. The same 25 on a plain reminder of 10,000 don't count.
8. **A reissued reminder can't cancel a fee at 0.00.** M1 restates R, and adds a fee of 25. M2 replaces M1, restates R, and lists the fee at 0.00, as README.md says to enter a cancelled debt. A challenge to M1 still goes to a judge, with `Notice R doesn't say what became of "fee", which M1 charged.` This is best decided with bug 1 above.
