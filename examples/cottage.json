{
  "rules": {
    "notice": {"days": 20, "if_late": "reaches_back"},
    "filing": {"days": 90, "after": "completion"},
    "completion_notice": {"within_days": 15, "direct_days": 60, "other_days": 30},
    "holidays": ["2026-05-25", "2026-07-03", "2026-09-07"]
  },
  "parties": [
    {"name": "Oak Builders", "hired_by": "owner"},
    {"name": "Ridge Lumber", "hired_by": "Oak Builders"},
    {"name": "Vega Plumbing", "hired_by": "Oak Builders"},
    {"name": "Bay Pipe", "hired_by": "Vega Plumbing"}
  ],
  "history": [
    {"type": "delivery", "date": "2026-03-09", "party": "Ridge Lumber", "amount": 14200},
    {"type": "notice", "date": "2026-03-16", "party": "Ridge Lumber"},
    {"type": "work", "date": "2026-03-31", "party": "Oak Builders", "amount": 40000, "includes": 14200},
    {"type": "conditional_waiver", "date": "2026-04-02", "party": "Oak Builders", "through": "2026-03-31", "amount": 40000, "payment": "1041"},
    {"type": "payment", "id": "1041", "date": "2026-04-03", "to": "Oak Builders", "amount": 40000, "cleared": "2026-04-07"},
    {"type": "payment", "id": "oak-77", "date": "2026-04-20", "to": "Ridge Lumber", "amount": 14200, "cleared": "2026-04-22", "bounced": "2026-04-27"},
    {"type": "conditional_waiver", "date": "2026-04-20", "party": "Ridge Lumber", "through": "2026-03-31", "amount": 14200, "payment": "oak-77"},
    {"type": "delivery", "date": "2026-05-05", "party": "Bay Pipe", "amount": 2350.75},
    {"type": "work", "date": "2026-05-15", "party": "Vega Plumbing", "amount": 9000, "includes": 2350.75},
    {"type": "notice", "date": "2026-05-18", "party": "Vega Plumbing"},
    {"type": "payment", "id": "oak-93", "date": "2026-06-10", "to": "Vega Plumbing", "amount": 9000, "cleared": "2026-06-12"},
    {"type": "work", "date": "2026-06-26", "party": "Oak Builders", "amount": 31000, "includes": 9000},
    {"type": "completion", "date": "2026-06-26"},
    {"type": "completion_notice", "date": "2026-07-01"}
  ]
}
