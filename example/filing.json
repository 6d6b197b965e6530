{
  "record": {
    "reference": "TA-2026-014",
    "filed_on": "2026-03-09",
    "screened_on": "2026-03-13",
    "appellant": "Maria Keller",
    "representative": "Okafor & Lind",
    "papers": [
      {"name": "appeal form", "is_signed": true},
      {"name": "power of attorney", "is_signed": true, "lodged_on": "2026-03-11"}
    ],
    "capacities": [{"name": "heir", "person": "Jon Keller"}],
    "fee_payments": [{"amount": 50, "on": "2026-03-09"}],
    "payments": {
      "penalty 2022": [{"amount": 120, "on": "2026-03-06"}],
      "penalty 2023": [{"amount": 50, "on": "2026-03-06"}]
    },
    "notices": {
      "A-21": {
        "kind": "assessment",
        "years": [2021],
        "issued_on": "2025-06-02",
        "addressees": ["Maria Keller"],
        "charges": {"income tax 2021": 12000},
        "review_requested_on": "2025-06-20",
        "replaced_by": ["R-21"]
      },
      "R-21": {
        "kind": "review decision",
        "years": [2021],
        "issued_on": "2026-02-04",
        "addressees": ["Maria Keller"],
        "charges": {"income tax 2021": 9000},
        "deliveries": [{"source": "the authority's mail log", "method": "post", "on": "2026-02-04"}],
        "papers": [{"name": "copy of the notice"}]
      },
      "P-22": {
        "kind": "penalty",
        "years": [2022],
        "issued_on": "2026-01-28",
        "addressees": ["Maria Keller"],
        "charges": {"penalty 2022": 1200},
        "deliveries": [
          {"source": "the portal's log", "method": "portal", "on": "2026-01-28"},
          {"source": "the appellant's statement", "method": "receipt", "on": "2026-02-10"}
        ],
        "papers": [{"name": "copy of the notice"}]
      },
      "P-23": {
        "kind": "penalty",
        "years": [2023],
        "issued_on": "2026-02-16",
        "addressees": ["Jon Keller"],
        "charges": {"penalty 2023": 800}
      }
    }
  },
  "challenges": [
    {"notice": "A-21", "papers": [{"name": "statement of grounds"}]},
    {"notice": "R-21", "papers": [{"name": "statement of grounds"}]},
    {"notice": "P-22"},
    {"notice": "P-23", "disputes": {"penalty 2023": 500}}
  ]
}
