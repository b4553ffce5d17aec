#!/bin/sh
# Runs a job that's far larger than any home's: 100 suppliers and 12,000 events over three years.
set -eu

# In each of 36 months, each supplier delivers $100.01 of goods, is paid $100 and signs a waiver
# that excepts $1. The builder is never paid.
awk 'BEGIN {
  print "{\"rules\": {\"filing\": {\"days\": 90, \"after\": \"completion\"}},"
  print "\"parties\": [{\"name\": \"builder\", \"hired_by\": \"owner\"}"
  for (s = 0; s < 100; s++) printf ",{\"name\": \"s%d\", \"hired_by\": \"builder\"}\n", s
  print "], \"history\": [{\"type\": \"completion\", \"date\": \"2026-12-31\"}"
  for (m = 0; m < 36; m++) for (s = 0; s < 100; s++) {
    date = sprintf("\"%d-%02d-%02d\"", 2024 + int(m / 12), 1 + m % 12, 1 + s % 28)
    party = "\"s" s "\""
    id = "\"" m "-" s "\""
    event("delivery", date, "\"party\": " party ", \"amount\": 100.01")
    event("payment", date, "\"id\": " id ", \"to\": " party ", \"amount\": 100, \"cleared\": " date)
    event("conditional_waiver", date,
      "\"party\": " party ", \"through\": " date ", \"except\": 1, \"payment\": " id)
    if (m % 3 == 0) event("notice", date, "\"party\": " party)
  }
  print "]}"
}
function event(type, date, rest) { printf ",{\"type\": \"%s\", \"date\": %s, %s}\n", type, date, rest }
' > job.json

"$PROGRAM" job.json --on 2027-01-04 > report
grep -qF 'Exposure on 2027-01-04: $360,036.00' report
grep -qF 'could still file for $36.00.' report
grep -qF 'It will be safe on 2027-04-01' report
grep -qF 'builder: $0.00 left to pay' report
grep -qF 'Their bills leave out $360,036.00 of the work below them.' report

"$PROGRAM" job.json --on 2023-12-31 > report
grep -qF 'Not counted yet: later dates in 12,001 entries, up to 2026-12-31.' report

"$PROGRAM" job.json --on 2027-12-31 --timeline > timeline
tail -n 1 timeline | grep -q 's99 .* expired  *\$0\.00$'

# The same job, with an estimate of $4,000 on every notice, and the builder's bill for all of it.
bill='{"type": "work", "date": "2026-12-31", "party": "builder", "amount": 400000, "includes": 360036}'
sed -e 's/"type": "notice"/&, "estimate": 4000/' -e "s/\"history\": \[/&$bill,/" job.json > billed.json

"$PROGRAM" billed.json --on 2027-01-04 > report
[ "$(grep -c 'through 2026-12-31, to close its estimate$' report)" = 100 ]
grep -qF 'could still file for $40,000.00.' report

"$PROGRAM" billed.json --on 2027-01-04 --plan > plan
[ "$(grep -c 'Joint check to s.*: \$0\.36, for a conditional waiver through 2026-12-31$' plan)" = 100 ]
grep -qxF '  Check to builder: $399,964.00, for a conditional waiver through 2026-12-31' plan

# The same again, where each waiver is final. Every estimate is then limited to the $1 it excepts.
sed 's/"type": "conditional_waiver"/&, "final": true/' billed.json > final.json

"$PROGRAM" final.json --on 2027-01-04 > report
[ "$(grep -c '^  s[0-9]*  *\$1\.00  through 2027-03-31$' report)" = 100 ]
grep -qF 'could still file for $136.00.' report

# The billed job again, where each waiver excepts nothing, states $100 and names its signer's first
# check. Only the first takes effect, so each supplier can still file for its last $0.36.
sed -e 's/"except": 1, "payment": "[0-9]*-/"amount": 100, "payment": "0-/' billed.json > shared.json

"$PROGRAM" shared.json --on 2027-01-04 > report
[ "$(grep -c '^  s[0-9]*  *\$0\.36  through 2027-03-31$' report)" = 100 ]

# The billed job again, where a subcontractor hired the suppliers and has waived all but $36.
# That falls on the newest delivery, where $0.36 of it is a supplier's claim too.
sub='{"name": "sub", "hired_by": "builder"}'
waiver='{"type": "unconditional_waiver", "date": "2026-12-31", "party": "sub", "through": "2026-12-31", "except": 36}'
sed -e 's/"hired_by": "builder"/"hired_by": "sub"/' -e "s/\"hired_by\": \"owner\"}/&,$sub/" \
  -e "s/\"history\": \[/&$waiver,/" billed.json > chain.json

"$PROGRAM" chain.json --on 2027-01-04 --plan > plan
[ "$(grep -c 'Joint check to s.*: \$0\.36,' plan)" = 100 ]
grep -qxF '  Waiver from sub: conditional on the joint check to s99, through 2026-12-28, except $35.64' plan
grep -qxF '  Hold back $35.64 for sub' plan
