{
  "rules": {"filing": {"days": 90, "after": "completion"}},
  "parties": [
    {"name": "Oak Builders", "hired_by": "owner"},
    {"name": "Ridge Lumber", "hired_by": "Oak Builders"},
    {"name": "Vega Plumbing", "hired_by": "Oak Builders"},
    {"name": "Bay Pipe", "hired_by": "Vega Plumbing"}
  ],
  "history": [
    {"type": "delivery", "date": "2026-03-05", "party": "Bay Pipe", "amount": 2000},
    {"type": "unconditional_waiver", "date": "2026-04-10", "party": "Bay Pipe", "through": "2026-03-31"},
    {"type": "unconditional_waiver", "date": "2026-04-10", "party": "Vega Plumbing", "through": "2026-03-31"},
    {"type": "notice", "date": "2026-05-04", "party": "Ridge Lumber", "estimate": 8000},
    {"type": "delivery", "date": "2026-05-05", "party": "Bay Pipe", "amount": 2000},
    {"type": "work", "date": "2026-05-20", "party": "Vega Plumbing", "amount": 5000, "includes": 4000},
    {"type": "work", "date": "2026-06-26", "party": "Oak Builders", "amount": 30000, "includes": 5000},
    {"type": "completion", "date": "2026-06-26"},
    {"type": "payment", "id": "oak-52", "date": "2026-07-02", "to": "Vega Plumbing", "amount": 1000}
  ]
}
