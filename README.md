# Tax appeal admissibility

A library, with a small command, that screens each decision challenged in a tax appeal. It links the challenge to the decision that can be appealed, and tests standing, prior review, timeliness, papers and payments. It recommends **register**, **correct** or **refer** (to a judge) for each challenge, assigns the filing a track, and drafts one list of defects. It never rejects an appeal.

## The command

    stet build
    tmp/main example/rules.json example/filing.json
    tmp/main example/rules.json example/filing.json --print defects
    tmp/main example/rules.json - --print json < example/filing.json

The first run prints [example/report.txt](example/report.txt). The exit code is 0 whatever is recommended, 2 for a wrong option or input that can't be read, and 3 if output was lost.

## The library

`screening.screen` takes plain values, and uses no files and no clock. In a module in src/:

    import json
    import ./filing { Filing }
    import ./report
    import ./rules { Rules }
    import ./screening

    pub fn draft_letter(rules_json: Str, filing_json: Str) -> Text {
      registry = json.decode_strict<Rules>(rules_json)
      appeal = json.decode_strict<Filing>(filing_json)
      result = screening.screen(registry, appeal)
      report.defect_list(result)
    }

`result.outcomes` has each challenge's decision, deadlines, defects and recommendation, `result.assignment` has the track, and `report.defect_list(result)` is the draft for the appellant. The types are in [rules](src/rules.stet), [filing](src/filing.stet), [screening](src/screening.stet) and [defects](src/defects.stet).

## The input

Start from the files in [example/](example). Dates are YYYY-MM-DD, amounts have up to two decimals, and a period is `{"days": 30}` or `{"months": 1}`. Names and ids must match exactly. Fields marked ? may be left out.

| In the rules | |
|-|-|
| `calendar` | `closed_weekdays`? and `holidays`? |
| `correct_within` | The period for corrections, from the day of screening |
| `deemed_delivery_days` | For each method of delivery, the calendar days to add to the date of the evidence |
| `kinds` | For each kind of notice: `appeal`, `papers`? and `prepayment`? (`percent`, `waiver_paper`?) |
| a kind's `appeal` | `{"within": period}`, `"not_allowed"`, or `{"after_review": …}` with `request_within` and `silence`? (`after`, `appeal_within`?) |
| `capacities`? | For each capacity in which one may appeal for another, the papers that show it |
| `filing_papers`?, `representative_papers`?, `challenge_papers`? | Each required paper has `name`, `needs_signature`? (false) and `is_curable`? (true) |
| `fee`? | `amount` and `waiver_paper`? |
| `tracks` | `limited`, each with `name` and an inclusive `up_to`, and `otherwise` |

| In the filing | |
|-|-|
| `record` | `reference`, `filed_on`, `screened_on`, `appellant`, `notices` by id, `representative`?, `capacities`? (`name`, `person`, `papers`?), `papers`?, `fee_payments`?, and `payments`? by charge |
| a notice | `kind`, `issued_on`, `addressees`, `charges`, `years`?, `deliveries`? (`source`, `method`, `on`), `is_receipt_denied`?, `review_requested_on`?, `papers`?, `replaced_by`? (its amendment or review decision) and `restates`? (the decision that a reminder repeats) |
| a notice's `charges` | Amounts by the id of the debt. **Use one id for a debt in every notice, and never for two debts**: that's how it's counted once |
| `challenges` | One or more, each with `notice`?, `papers`? and `disputes`? (amounts by charge, or else all that the notice charges) |
| a paper, a payment | `name`, `is_signed`? and `lodged_on`? (the day of filing); `amount` and `on` |

[NOTES.md](NOTES.md) has the open questions and the finer rules.

## What's proved, and what's tested

Proved, for all rules and filings:
- Screening always gives an answer, and a challenge's outcome is the same whatever other challenges are filed with it.
- If the time limit is met by one of the linked decision's delivery dates and missed by another, the challenge goes to a judge with that defect. Choosing the limit and working out each date's deadline are only tested.
- The total has each disputed charge once, at the largest sum that any challenge disputes, and the track is the lowest that fits it. Working out what a challenge disputes is only tested.
- A challenge is registered exactly when no defect was found, and referred exactly when one of its defects isn't curable. Which defects are curable is only tested.
- A registered challenge is against a decision in force on the day of filing, by someone with standing, with all the required papers. That a replaced notice leads to the right decision is only tested.
- A period ends on the right day, and moves to the first open day from there. Telling which days are closed is only tested.
- The combined list has every challenge's defects, each once, with just the challenges that it affects.

Only tested: prior review, payments, missing or unsound delivery evidence, that a sound challenge has no defect found, the wording and the command. Whole screenings are compared with a plain model on generated filings.

Checked as the input is read: its form, that dates are real, and that amounts and periods aren't negative.
