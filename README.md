# Tax appeal admissibility

This is a library, with a small command, for the registry of a tax tribunal. One filing may challenge several assessments and penalties. For each challenge, the library finds the decision that can be appealed, and tests standing, prior review, timeliness, papers and payments. It then recommends that the registry **register** the challenge, ask the appellant to **correct** it, or **refer** it to a judge. It never rejects an appeal. It also assigns the filing a case track, and drafts one list of defects for the appellant.

It makes the three promises in [SPEC.md](SPEC.md):

1. One defective challenge never blocks a valid one in the same filing.
2. When disputed delivery dates give different answers on lateness, the question goes to a judge.
3. Each disputed amount counts once toward the track threshold.

No jurisdiction is built in. Every period, paper, fee and threshold comes from the rules that the registry supplies.

## Screening a filing

Give the command the registry's rules and one filing, both as JSON. To try the example, run this in the project's folder:

    stet build
    tmp/main example/rules.json example/filing.json

The [report](example/report.txt) goes through the challenges one by one. The first cites an assessment that has since been reviewed, so it's tested against the review decision:

    Challenge 1: register
      Cites: A-21 (assessment for 2021, issued on 2025-06-02)
      Linked to: R-21 (review decision for 2021, issued on 2026-02-04)
      Last day for the appeal, by the authority's mail log: 2026-03-09 (in time)
      Disputes 9,000.00 of income tax 2021

It ends with the track, and the draft for the appellant:

    Track: standard, with 10,700.00 in dispute
      It would be small claims if only the registered challenges go ahead.

    List of defects in TA-2026-014

    Please correct these by 2026-04-07:
      1. Supply the statement of grounds. (challenges 3, 4)
      2. Supply the grant of probate to act for Jon Keller. (challenge 4)
      3. Supply the copy of the notice for P-23. (challenge 4)
      4. Pay the 30.00 that is outstanding of the prepayment on penalty 2023. (challenge 4)

    A judge will consider these:
      5. The appeal against P-22 was lodged on 2026-03-09. The delivery dates conflict: by one the last day was 2026-02-27, and by another it was in time. (challenge 3)

    None of this holds up challenges 1, 2.

You can also print just the draft, or the whole result as JSON. A `-` reads the filing from standard input.

    tmp/main example/rules.json example/filing.json --print defects
    tmp/main example/rules.json - --print json < example/filing.json

The exit code is 0 whatever is recommended, 2 for a wrong option or input that can't be read, and 3 if output was lost.

## The words used here

- A **notice** is anything that the tax authority has issued. A **reminder** is a notice that only restates another, and any other is a **decision**. An amendment or a review decision **replaces** an earlier notice.
- A **debt** is one thing that's owed, such as the income tax for 2021. It has the same id in every notice.
- A **charge** is a notice's entry for a debt, which gives the debt's id and a sum. Two notices may charge different sums for one debt.
- A **challenge** cites one notice. Its debts are those that it names, or else those that the notice lists.
- A **way** is the run of notices from the cited one to the decision that was in force on the day of filing. It goes from a reminder to what it restates, and from a replaced notice to its replacement. The challenge is **linked** to the decision at the end.
- A **part** is a group of a challenge's debts that go the same way. If they go different ways, as when each year is reviewed separately, each part is screened by itself, under a label such as 1.2.
- A **defect** is anything that keeps a challenge from being registered. It's **curable** if the appellant can put it right.

## Using the library

`screening.screen` takes plain values, and uses no files and no clock. To use it in another Stet project, run `stet add PATH/src tax/screening` there, where PATH is this folder. Then:

    import json
    import tax/screening
    import tax/screening/filing { Filing }
    import tax/screening/report
    import tax/screening/rules { Rules }

    pub fn draft_letter(rules_json: Str, filing_json: Str) -> Text {
      registry = json.decode_strict<Rules>(rules_json)
      appeal = json.decode_strict<Filing>(filing_json)
      result = screening.screen(registry, appeal)
      report.defect_list(result)
    }

`result.outcomes` has each challenge's or part's label, decision, deadlines, defects and recommendation, `result.assignment` has the track, `result.undisputed` has the warnings, and `report.defect_list(result)` is the draft for the appellant. The types are in [rules](src/rules.stet), [filing](src/filing.stet), [outcomes](src/outcomes.stet), [defects](src/defects.stet) and [undisputed](src/undisputed.stet). Import those in outcomes from `tax/screening`.

`screening.screen_challenge(rules, record, challenge)` screens one challenge as if it were the only one in its filing, and returns an outcome for each of its parts. It tests the fee of the track that the challenge would have alone, which may differ from the whole filing's.

## The input

Start from the files in [example/](example). Dates are YYYY-MM-DD, amounts have up to two decimals, and a period is `{"days": 30}` or `{"months": 1}`. Names and ids must match exactly. Fields marked ? may be left out. A file is refused if it doesn't have this form, a date isn't real, an amount or a period is negative, `by_debt` doesn't fit its notice, or `by_track` names a track that the rules don't have.

| In the rules | |
|-|-|
| `calendar` | `closed_weekdays`? and `holidays`?. List the holidays of every year in which a deadline may fall |
| `correct_within` | The period for corrections, from the day of screening |
| `deemed_delivery_days` | For each method of delivery, the calendar days to add to the date of the evidence |
| `kinds` | For each kind of notice: `appeal`, `papers`? and `prepayment`? (`percent`, `waiver_paper`?) |
| a kind's `appeal` | `{"within": period}`, `"not_allowed"`, or `{"after_review": …}` with `request_within` and `silence`? (`after`, `appeal_within`?) |
| `capacities`? | For each capacity in which one may appeal for another, the papers that show it |
| `filing_papers`?, `representative_papers`?, `challenge_papers`? | Each required paper has `name`, `needs_signature`? (false) and `is_curable`? (true) |
| `fee`? | `amount`, `by_track`? (amounts by the name of a track) and `waiver_paper`? |
| `tracks` | `limited`, each with `name` and an inclusive `up_to`, and `otherwise` |

| In the filing | |
|-|-|
| `record` | `reference`, `filed_on`, `screened_on`, `appellant`, `notices` by id, `representative`?, `capacities`? (`name`, `person`, `papers`?), `papers`?, `fee_payments`?, and `payments`? by charge |
| a notice | `kind`, `issued_on`, `addressees`, `charges`, `years`?, `deliveries`? (`source`, `method`, `on`), `is_receipt_denied`?, `review_requested_on`?, `papers`?, `replaced_by`? (its amendment or review decision), `restates`? (the decision that a reminder repeats) and `by_debt`? |
| a notice's `by_debt` | For any of the debts that it lists, their own `replaced_by`?, `restates`? and `review_requested_on`?. The notice then can't have those three itself, and a debt with no entry has none |
| a notice's `charges` | Amounts by the id of the debt. **Use one id for a debt in every notice, and never for two debts**: that's how it's counted once. **Enter a debt that a replacement cancels at 0.00**, as in `{"tax21": 8000, "tax22": 0}`. If it's just left out, a challenge that disputes it goes to a judge |
| a notice's `papers` | The papers that a kind requires count only under the decision in force. A request to waive a prepayment counts under any notice on the way to it, and among the filing's papers or the challenge's own |
| `challenges` | One or more, each with `notice`?, `papers`? and `disputes`? (amounts by charge, or else all that the notice charges) |
| a paper, a payment | `name`, `is_signed`? and `lodged_on`? (the day of filing); `amount` and `on` |

### A fee that depends on the track

In the rules, give any track its own fee in `by_track`. A track with no entry costs `amount`:

    "fee": {"amount": 50, "by_track": {"standard": 200, "complex": 500}, "waiver_paper": "fee waiver application"}

The filing owes the fee of the track that the report assigns. If that's standard, and 50 has been paid, the list says `Pay the 150.00 that is outstanding of the filing fee for the standard track.` In the JSON, that defect has `"track": "standard"`.

Defective challenges count toward the track, and so can raise the fee. The list then asks for all that's outstanding, but the valid challenges are still registered if the fee of their own track has been paid.

### An assessment that's reviewed year by year

Enter it once, with a debt for each year, and say in `by_debt` what became of each. Here 2021 has been reviewed, and the authority hasn't answered the request about 2022:

    "notices": {
      "A": {
        "kind": "assessment", "issued_on": "2025-06-02", "addressees": ["Maria Keller"],
        "charges": {"tax21": 8000, "tax22": 7000},
        "by_debt": {"tax21": {"replaced_by": ["R21"]}, "tax22": {"review_requested_on": "2025-06-20"}}
      },
      "R21": {
        "kind": "review decision", "issued_on": "2026-02-20", "addressees": ["Maria Keller"],
        "charges": {"tax21": 8000}
      }
    }

A challenge that cites A is then screened in two parts: 1.1 against R21, and 1.2 against A. Each review decision lists only its own year, at 0.00 if the appellant won it, and a year that's won is dropped. A demand that collects several decisions' debts is entered in the same way, with a `restates` for each debt.

In the JSON, each part is one of the `outcomes`, so go by an outcome's `label`, such as "1.2" or "2", and not by its position. A numbered part also has `debts`. Each listed defect has `labels`, and the whole numbers in `challenges`.

### A debt that the decision adds

If a challenge cites A, and its review decision R adds a penalty that no challenge covers, the library doesn't guess that the penalty is disputed. The draft ends with a warning:

    Notice R also charges 5,000.00 of pen, which this appeal doesn't dispute.

A warning is no defect, and changes no recommendation, track or fee. The JSON always has the list `undisputed` at its top level, with each warning's `notice`, `charge` and `amount`.

[NOTES.md](NOTES.md) has the finer rules.

## Limits

- **Links, ids, dates and holidays are taken on trust.** A forgotten `replaced_by` leaves a notice in force, a debt with two ids counts twice, and a payment under the wrong id doesn't count. A mistyped date that's still possible is believed, and a deadline can end on a holiday that the rules don't list.
- **A notice that isn't on a challenge's way is never compared with it.** So nothing warns of a rival decision on the same debt, or of another reminder that demands more.

## What's proved

`stet prove` proves the following of the library, for all rules and filings. What's said of a challenge holds of each of its parts too.

### The three promises

1. **A defective challenge never blocks a valid one.** Other challenges can change a challenge's outcome only through a fee that depends on the track. Even then, the challenges of a filing with no defects stay registered when others join them that have a defect in every part, apart from the fee. Nor does a registered challenge depend on notices, payments or capacities that concern only others, so long as it keeps its debts and the fee doesn't hold it up. The fee is shared, though, so another valid challenge can hold one up by raising it.
2. **Conflicting delivery dates go to a judge.** If the appeal or the request for review is in time by one of the linked decision's delivery dates and late by another, the challenge is referred with that defect. A method of delivery that the rules don't know gives no date.
3. **Each disputed amount counts once.** The total has each debt once, at the largest sum that any linked challenge disputes. That's never more than its decision charges. The track is the lowest that fits the total.

### The recommendation

- Screening always gives an answer, unless memory runs out.
- A challenge is linked only to the decision that its way leads to. It's linked whenever there is one, unless it names an unknown charge and that decision has `by_debt`.
- A challenge is registered exactly when it has no defect. That means that its decision is still in force and open to appeal, the appellant has standing, it's in time on sound evidence, the papers are complete, it disputes something and none of its sums is in doubt, and no payment holds it up. [soundness.stet](src/soundness.stet) has the exact conditions.
- A challenge is referred exactly when the appellant can't put something right, or has asked to be excused a payment that holds it up. [referral.stet](src/referral.stet) has the exact conditions.
- A time limit runs for the rules' whole period, and never ends on a listed holiday or a closed weekday. An appeal that's accepted without evidence of delivery would be in time by any delivery from the day of issue on.

### Debts and sums

- Each of a challenge's debts is in exactly one part, unless that part is dropped. A part is dropped only if nothing of it is left in dispute or in doubt, its delivery dates don't conflict, and its decision hasn't been replaced since the filing.
- Disputed money doesn't vanish. Say that the cited notice asks for 8,000, and the appellant disputes it all. The debt is registered for less, or dropped, only if a notice that asked for that much was replaced, and further on the way, the decision or another replaced notice lists less. Reissuing a reminder for the same sum isn't enough.
- If neither the challenge nor its notice lists a sum, a debt that a replaced notice charged, and that the decision leaves out uncancelled, still reaches a judge.
- There's exactly one warning for each debt that a linked decision charges above 0.00 and is in force for, that the cited notice doesn't list, and that no challenge has.

Apart from the warnings, these cover only a challenge's own debts and the cited notice's sums. They say nothing of another debt that an amendment adds and the decision then leaves out.

### The list of defects

- The list has every defect once, with just the challenges that it affects. The draft has one numbered line for each, under the right heading, and no name can break a line in two.
- The list has one item about the fee if any of it is outstanding, and otherwise none. That item is for exactly the assigned track's fee, less what has been paid. It holds up every challenge, unless the payments cover the fee of the track that the otherwise valid ones would have together. Those are then registered.
- Nobody is asked to prepay on a decision that has been replaced, or that's addressed neither to them nor to anyone for whom they claim a capacity that the rules list. Any other linked challenge has an item about a prepayment exactly when one is short.

## What's only tested

- Which defects a challenge gets is only tested, beyond what's said above. So are their order, and the names, dates and sums in any but the fee's.
- It's only tested that like debts stay in one part, that unknown charges and requests for review divide them, that a won part is in fact dropped, and that parts and warnings come in the right order.
- It's only tested that a reissued reminder which lowers its demand to the decided sum lets the challenge be registered.
- Every word, number and date that's printed is only tested, and so are the JSON, the command and use from another project.

`stet test --scripts` runs the tests. [Some](src/agreement.tests) compare the library with a [slow, plain model](src/model.tests), on generated rules and small filings with dates near 2026. [Others](src/corrections.tests) pay and send just what the draft asks for, and check that none of it is asked for again. Those don't correct a citation or the name of a charge, which can bring a second list. Fixed examples cover each defect's words, the year 9999, the largest sums, and filings with 40,000 challenges or debts.

## Where the code is

| To find | Look in src/, at |
|-|-|
| The entry points, and what they return | screening.stet, outcomes.stet |
| A challenge's way, debts and parts | linking.stet, debts.stet, parts.stet, won_parts.stet |
| The checks of one part | checks.stet, which calls standing.stet, review.stet, timeliness.stet, papers.stet and prepayments.stet |
| The rules about sums | amounts.stet, demands.stet, left_out.stet |
| What concerns the whole filing | track.stet, fees.stet, defects.stet, undisputed.stet |
| What's printed | report.stet, wording.stet |
| What the checks are proved against | soundness.stet, referral.stet, accuracy.stet |
| The longer proofs | proofs/, where independence.stet has the first promise |
| What the tests share | samples.tests, results.tests, cases.tests |
