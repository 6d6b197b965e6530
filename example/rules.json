{
  "calendar": {
    "closed_weekdays": ["saturday", "sunday"],
    "holidays": ["2026-01-01", "2026-04-03", "2026-04-06"]
  },
  "correct_within": {"days": 21},
  "deemed_delivery_days": {"post": 3, "portal": 0, "receipt": 0},
  "kinds": {
    "assessment": {
      "appeal": {
        "after_review": {"request_within": {"days": 30}, "silence": {"after": {"months": 6}}}
      },
      "papers": [{"name": "copy of the notice"}]
    },
    "review decision": {
      "appeal": {"within": {"months": 1}},
      "papers": [{"name": "copy of the notice"}]
    },
    "penalty": {
      "appeal": {"within": {"days": 30}},
      "papers": [{"name": "copy of the notice"}],
      "prepayment": {"percent": 10, "waiver_paper": "hardship application"}
    },
    "audit letter": {"appeal": "not_allowed"}
  },
  "capacities": {"heir": [{"name": "grant of probate"}]},
  "filing_papers": [{"name": "appeal form", "needs_signature": true}],
  "representative_papers": [{"name": "power of attorney", "needs_signature": true}],
  "challenge_papers": [{"name": "statement of grounds"}],
  "fee": {"amount": 50, "waiver_paper": "fee waiver application"},
  "tracks": {
    "limited": [{"name": "small claims", "up_to": 10000}, {"name": "standard", "up_to": 250000}],
    "otherwise": "complex"
  }
}
