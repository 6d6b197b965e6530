Screening of TA-2026-014, filed on 2026-03-09

Challenge 1: register
  Cites: A-21 (assessment for 2021, issued on 2025-06-02)
  Linked to: R-21 (review decision for 2021, issued on 2026-02-04)
  Last day for the appeal, by the authority's mail log: 2026-03-09 (in time)
  Disputes 9,000.00 of income tax 2021

Challenge 2: register
  Cites: R-21 (review decision for 2021, issued on 2026-02-04)
  Last day for the appeal, by the authority's mail log: 2026-03-09 (in time)
  Disputes 9,000.00 of income tax 2021

Challenge 3: refer to a judge
  Cites: P-22 (penalty for 2022, issued on 2026-01-28)
  Last day for the appeal, by the portal's log: 2026-02-27 (late)
  Last day for the appeal, by the appellant's statement: 2026-03-12 (in time)
  Disputes 1,200.00 of penalty 2022

Challenge 4: ask for correction
  Cites: P-23 (penalty for 2023, issued on 2026-02-16)
  Disputes 500.00 of penalty 2023

Track: standard, with 10,700.00 in dispute
  It would be small claims if only the registered challenges go ahead.

List of defects in TA-2026-014

Please correct these by 2026-04-07:
  1. Supply the statement of grounds. (challenges 3, 4)
  2. Supply the grant of probate to act for Jon Keller. (challenge 4)
  3. Supply the copy of the notice for P-23. (challenge 4)
  4. Pay the 30.00 that is outstanding of the prepayment on penalty 2023. (challenge 4)

A judge will consider these:
  5. The appeal against P-22 was lodged on 2026-03-09. The delivery dates conflict: by one the last day was 2026-02-27, and by another it was in time. (challenge 3)

None of this holds up challenges 1, 2.
