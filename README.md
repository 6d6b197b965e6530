# Tax appeal admissibility

A library, with a small command, that screens each decision challenged in a tax appeal. It links the challenge to the decision that can be appealed, and tests standing, prior review, timeliness, papers and payments. It recommends **register**, **correct** or **refer** (to a judge) for each challenge, or for each part of one whose debts go different ways, assigns the filing a track, and drafts one list of defects. It never rejects an appeal.

## The command

    stet build
    tmp/main example/rules.json example/filing.json
    tmp/main example/rules.json example/filing.json --print defects
    tmp/main example/rules.json - --print json < example/filing.json

The first run prints [example/report.txt](example/report.txt). The exit code is 0 whatever is recommended, 2 for a wrong option or input that can't be read, and 3 if output was lost.

## The library

`screening.screen` takes plain values, and uses no files and no clock. To use it in another Stet project, run `stet add PATH/src tax/screening` there, where PATH is this folder. Then:

    import json
    import tax/screening
    import tax/screening/filing { Filing }
    import tax/screening/report
    import tax/screening/rules { Rules }

    pub fn draft_letter(rules_json: Str, filing_json: Str) -> Text {
      registry = json.decode_strict<Rules>(rules_json)
      appeal = json.decode_strict<Filing>(filing_json)
      result = screening.screen(registry, appeal)
      report.defect_list(result)
    }

`result.outcomes` has each challenge's or part's label, decision, deadlines, defects and recommendation, `result.assignment` has the track, `result.undisputed` has the warnings, and `report.defect_list(result)` is the draft for the appellant. The types are in [rules](src/rules.stet), [filing](src/filing.stet), [screening](src/screening.stet), [defects](src/defects.stet) and [undisputed](src/undisputed.stet).

## The input

Start from the files in [example/](example). Dates are YYYY-MM-DD, amounts have up to two decimals, and a period is `{"days": 30}` or `{"months": 1}`. Names and ids must match exactly. Fields marked ? may be left out.

| In the rules | |
|-|-|
| `calendar` | `closed_weekdays`? and `holidays`?. List the holidays of every year in which a deadline may fall |
| `correct_within` | The period for corrections, from the day of screening |
| `deemed_delivery_days` | For each method of delivery, the calendar days to add to the date of the evidence |
| `kinds` | For each kind of notice: `appeal`, `papers`? and `prepayment`? (`percent`, `waiver_paper`?) |
| a kind's `appeal` | `{"within": period}`, `"not_allowed"`, or `{"after_review": …}` with `request_within` and `silence`? (`after`, `appeal_within`?) |
| `capacities`? | For each capacity in which one may appeal for another, the papers that show it |
| `filing_papers`?, `representative_papers`?, `challenge_papers`? | Each required paper has `name`, `needs_signature`? (false) and `is_curable`? (true) |
| `fee`? | `amount`, `by_track`? (amounts by the name of a track) and `waiver_paper`? |
| `tracks` | `limited`, each with `name` and an inclusive `up_to`, and `otherwise` |

| In the filing | |
|-|-|
| `record` | `reference`, `filed_on`, `screened_on`, `appellant`, `notices` by id, `representative`?, `capacities`? (`name`, `person`, `papers`?), `papers`?, `fee_payments`?, and `payments`? by charge |
| a notice | `kind`, `issued_on`, `addressees`, `charges`, `years`?, `deliveries`? (`source`, `method`, `on`), `is_receipt_denied`?, `review_requested_on`?, `papers`?, `replaced_by`? (its amendment or review decision), `restates`? (the decision that a reminder repeats) and `by_debt`? |
| a notice's `by_debt` | For any of the debts that it lists, their own `replaced_by`?, `restates`? and `review_requested_on`?. The notice then can't have those three itself, and a debt with no entry has none |
| a notice's `charges` | Amounts by the id of the debt. **Use one id for a debt in every notice, and never for two debts**: that's how it's counted once. **Enter a debt that a replacement cancels at 0.00**, as in `{"tax21": 8000, "tax22": 0}`. If it's just left out, a challenge that disputes it goes to a judge |
| a notice's `papers` | The papers that a kind requires count only under the decision in force. A request to waive a prepayment counts under any notice on the way to it, and among the filing's papers or the challenge's own |
| `challenges` | One or more, each with `notice`?, `papers`? and `disputes`? (amounts by charge, or else all that the notice charges) |
| a paper, a payment | `name`, `is_signed`? and `lodged_on`? (the day of filing); `amount` and `on` |

### A fee that depends on the track

In the rules, give any track its own fee in `by_track`. A track with no entry costs `amount`:

    "fee": {"amount": 50, "by_track": {"standard": 200, "complex": 500}, "waiver_paper": "fee waiver application"}

The filing owes the fee of the track that the report assigns. If that's standard, and 50 has been paid, the list says `Pay the 150.00 that is outstanding of the filing fee for the standard track.` In the JSON, that defect has `"track": "standard"`.

Defective challenges count toward the track, and so can raise the fee. The list then asks for all that's outstanding, but the valid challenges are still registered if the fee of their own track has been paid.

### An assessment that's reviewed year by year

Enter it once, with a debt for each year, and say in `by_debt` what became of each. Here 2021 has been reviewed, and the authority hasn't answered the request about 2022:

    "notices": {
      "A": {
        "kind": "assessment", "issued_on": "2025-06-02", "addressees": ["Maria Keller"],
        "charges": {"tax21": 8000, "tax22": 7000},
        "by_debt": {"tax21": {"replaced_by": ["R21"]}, "tax22": {"review_requested_on": "2025-06-20"}}
      },
      "R21": {
        "kind": "review decision", "issued_on": "2026-02-20", "addressees": ["Maria Keller"],
        "charges": {"tax21": 8000}
      }
    }

A challenge that cites A is then screened in two parts: 1.1 against R21, and 1.2 against A. Each review decision lists only its own year, at 0.00 if the appellant won it, and a year that's won is dropped. A demand that collects several decisions' debts is entered in the same way, with a `restates` for each debt.

In the JSON, each part is one of the `outcomes`, so go by an outcome's `label`, such as "1.2" or "2", and not by its position. A numbered part also has `debts`. Each listed defect has `labels`, and the whole numbers in `challenges`.

### A debt that the decision adds

If a challenge cites A, and its review decision R adds a penalty that no challenge covers, the library doesn't guess that the penalty is disputed. The draft ends with a warning:

    Notice R also charges 5,000.00 of pen, which this appeal doesn't dispute.

A warning is no defect, and changes no recommendation, track or fee. The JSON always has the list `undisputed` at its top level, with each warning's `notice`, `charge` and `amount`.

[NOTES.md](NOTES.md) has the finer rules.

## Limits

- **Links, ids, dates and holidays are taken on trust.** A forgotten `replaced_by` leaves a notice in force, a debt with two ids counts twice, and a payment under the wrong id doesn't count. A mistyped date that's still possible is believed, and a deadline can end on a holiday that the rules don't list.
- **A notice that isn't on a challenge's way is never compared with it.** The way runs from the cited notice to its decision, by `replaced_by` and `restates`. So nothing warns of a rival decision on the same debt, or of another reminder that demands more.

## What's proved, and what's tested

These are proved of the library, for all rules and filings. What's said of a challenge also holds of each part, for that part's debts.

- **An answer.** Screening always gives one, unless memory runs out.
- **The decision.** A challenge is linked exactly when its notice leads to a decision that was in force on the day of filing, by amendments, reviews and reminders whose dates are in order. It's linked to that decision, however long the chain. The exception is an unknown charge at a notice with `by_debt`, which stays unlinked. A blank citation cites nothing.
- **Who is registered.** A challenge is registered exactly when it has no defect, and that's exactly when all of these hold, as [soundness](src/soundness.stet) spells out:
  - Nothing has replaced its decision, even since the filing.
  - The appellant has standing, and the papers are complete.
  - The decision can be appealed without review, or the authority's silence opened the way.
  - All the delivery evidence is sound, and the challenge is in time by all of it.
  - It disputes something, but no unknown charge, no sum that only reminders demand, and no debt that the decision leaves out without cancelling it.
  - Its prepayments are paid, and no shortfall in the fee holds it up.
- **Who goes to a judge.** A challenge is referred exactly when it has something wrong that the appellant can't put right, as [referral](src/referral.stet) spells out, or it's held up by a fee or prepayment whose waiver was asked for. A request in another challenge's papers never counts. Every other defective challenge is asked for a correction.
- **Conflicting delivery dates.** If the appeal or the request for review is in time by one of the linked decision's delivery dates and late by another, the challenge goes to a judge with that defect. A method of delivery that the rules don't know gives no date. *That such a part is kept even if the appellant has won it is only tested.*
- **Deadlines.** Each runs for the rules' period from the deemed day of delivery, and moves to the first day that's neither a listed holiday nor a closed weekday. An act is late only once that day has passed. An act that's accepted without evidence would be in time by any delivery on or after the day of issue. The last day for corrections is counted in the same way from the day of screening.
- **One challenge never blocks another.** Other challenges on the same record can change a challenge's outcome only through a fee that has `by_track`. Even with such a fee, the challenges of a filing with no defects stay registered when others join them that are defective in every part, for a reason other than the fee. *The fee is shared, so another valid challenge or part can hold one up by raising it. A defective one can raise what's asked of a challenge that isn't yet registered.*
- **Nor does another challenge's evidence.** So long as the fee doesn't hold it up, a registered challenge keeps its outcome when other notices, payments and capacities are added, changed or removed. So does a registered part that keeps the same debts. It relies only on the filing's own details, the notices in its chain and the replacements that they name, the payments on its disputed charges, and the capacities held for its decision's addressees. *Nothing is claimed of a defective challenge when the record changes.*
- **Parts.** Each of a challenge's debts is in exactly one part, unless that part is dropped. A part is dropped only if its decision leaves nothing of it in dispute, and it has no unknown charge, no debt that's left out and no sum that only reminders demand. A debt whose decision has been replaced since the filing is never dropped, and goes to a judge. A debt that leads to a decision shares a part only with debts that go the same way, and the part is linked to no other decision. A challenge that meets no `by_debt` stays whole, and no two outcomes have the same label. *A dropped part's defects go with it. The rest of the grouping is only tested: that an unknown charge gets its own part, that requests for review divide debts, that like debts stay together, that a won part is in fact dropped, and the order.*
- **Disputed money.** If the cited notice asks for a sum and the appellant disputes it, that sum isn't dropped with a part, and a registered challenge keeps it in dispute. The exception is where a notice that asked for it was replaced, and the decision, or another replaced notice further along the chain, lists that debt at a lower sum or at 0.00. Even then, either a decision that charged that much was replaced, or the last of the cited notice's replacements to list the debt asks for less. So reissuing a reminder takes nothing back by itself. If there are no `disputes` and the cited notice lists nothing, every debt that's left out on its way goes to a judge.
- **The track.** A linked challenge disputes just the sums that [NOTES.md](NOTES.md) gives it. The total has each charge once, at the largest sum that any challenge disputes, and the track is the lowest that fits it. The track of the registered challenges is worked out in the same way. *The ids are taken on trust: a debt with two ids counts twice.*
- **Prepayments.** A challenge has no item about a prepayment or its waiver if its decision has been replaced since the filing, or is addressed neither to the appellant nor to anyone for whom they claim a capacity that the rules list. Any other linked challenge has one exactly when a prepayment is short.
- **The fee.** The list has one item about the fee if some of the assigned track's fee is outstanding, and otherwise none. It's for exactly that fee, less what was paid by the day of screening, and has the track's name exactly when `by_track` gave the fee. It's curable unless a waiver was asked for. It holds up every challenge, with one exception: those with no other defect are registered if the payments cover the fee of the track that they'd have by themselves, all together.
- **The list.** It has every challenge's defects, each once, with just the challenges that it affects. The draft has one numbered line for each defect, under the heading for corrections if it's curable and the one for a judge if not. No name can break a line in two. Where it asks for several prepayments on one debt, the single payment that it works out is the largest of them.
- **Warnings.** There's exactly one for each debt that a linked decision charges above 0.00 and is in force for, that the cited notice doesn't list, and that no challenge has. That includes a dropped part's decision. It has the decision's sum, and the draft ends with a line for each. *Their order is only tested.*

In all of these, **a challenge covers only its own debts.** They're those in its `disputes`, or else the cited notice's ([NOTES.md](NOTES.md) covers a notice that lists none). Any other debt gets at most a warning, and only if the decision charges it. So nothing is said of one that an amendment adds and the decision then leaves out. Likewise, only the cited notice's sums, as its replacements have lowered them, are compared with what was decided.

Only tested:
- Which defects a challenge is given, beyond what's said above of conflicting dates, prepayments and the fee.
- That a reissued reminder which lowers its demand to the decided sum lets the challenge be registered.
- The order of the defects, and the names, dates and sums in any but the fee's.
- Every word, number and date that's printed. That includes ", signed", the sentence about a single payment, the lines that say which debts a part concerns, which challenges aren't held up, and whether the track may change.
- The JSON, the command, and use from another project.

On generated rules and filings, a [plain model](src/model.tests) checks each challenge's decision, deadlines, sums, defects and recommendation, the total, both tracks, the day for corrections and the warnings. It also reads the printed draft back. [The cases](src/cases.tests) have three notices, dates near 2026, and varied holidays, periods, capacities, representatives, fees, waivers and papers. It's also tried on every way to tie four notices together, and to list a debt or ask for a waiver along them, on notices that are divided by debt, on decisions that add debts, and on mixes of fees by track, payments and defective challenges. [A test of parts](src/parts.tests) checks that each debt gets the decision and the sum that it would get alone. Fixed examples cover each defect's words, the year 9999, the largest sums, a filing with 40,000 challenges, an assessment with 40,000 debts and a decision that adds 20,000.

[Another test](src/corrections.tests) does just what the printed letter says, and screens again: the payments are enough, a cent less never is, and no paper or signature is asked for again. It doesn't correct a citation or the name of a charge, and doing that can bring a second list.

Checked as the input is read: its form, that dates are real, that amounts and periods aren't negative, that `by_debt` fits its notice, and that `by_track` names only the rules' tracks.
