#!/bin/sh
# Runs jobs that are far larger than any home's: 100 suppliers and 12,000 events over three years.
set -eu

# Prints a job. In each of 36 months, each supplier delivers $100.01 of goods, is paid $100 by its
# hirer and signs a waiver that excepts $1. It gives notice every quarter. The builder is never paid.
# Each argument changes one thing:
#   billed     The builder bills $400,000, which includes all the goods.
#   estimates  Every notice has an estimate of $4,000.
#   final      Every supplier's waiver is final.
#   one_check  Every supplier's waiver excepts nothing, states $100 and names its first check.
#   sub        A subcontractor hired the suppliers, and has waived all but $36.
large_job() {
  awk -v options="$*" '
    BEGIN {
      split(options, words)
      for (w in words) wants[words[w]] = 1

      print "{\"rules\": {\"filing\": {\"days\": 90, \"after\": \"completion\"}},"
      print "\"parties\": [{\"name\": \"builder\", \"hired_by\": \"owner\"}"
      if (wants["sub"]) hire("sub", "builder")
      for (s = 0; s < 100; s++) hire("s" s, wants["sub"] ? "sub" : "builder")

      end = "2026-12-31"
      print "], \"history\": [{\"type\": \"completion\"" text("date", end) "}"
      if (wants["billed"])
        event("work", end, text("party", "builder") raw("amount", 400000) raw("includes", 360036))
      if (wants["sub"])
        event("unconditional_waiver", end, text("party", "sub") text("through", end) raw("except", 36))
      for (m = 0; m < 36; m++) for (s = 0; s < 100; s++) suppliers_month(s, m)
      print "]}"
    }

    function suppliers_month(s, m) {
      date = sprintf("%d-%02d-%02d", 2024 + int(m / 12), 1 + m % 12, 1 + s % 28)
      party = text("party", "s" s)
      event("delivery", date, party raw("amount", "100.01"))
      event("payment", date, text("id", m "-" s) text("to", "s" s) raw("amount", 100) text("cleared", date))

      if (wants["one_check"]) terms = raw("amount", 100) text("payment", "0-" s)
      else terms = raw("except", 1) text("payment", m "-" s)
      if (wants["final"]) terms = terms raw("final", "true")
      event("conditional_waiver", date, party text("through", date) terms)

      if (m % 3 == 0) event("notice", date, party (wants["estimates"] ? raw("estimate", 4000) : ""))
    }

    function hire(name, hirer) { print ",{\"name\": \"" name "\"" text("hired_by", hirer) "}" }
    function event(type, date, fields) { print ",{\"type\": \"" type "\"" text("date", date) fields "}" }
    function text(name, value) { return raw(name, "\"" value "\"") }
    function raw(name, value) { return ", \"" name "\": " value }
  '
}

large_job > job.json

"$PROGRAM" job.json --on 2027-01-04 > report
grep -qF 'Exposure on 2027-01-04: $360,036.00' report
grep -qF 'could still file for $36.00.' report
grep -qF 'It will be safe on 2027-04-01' report
grep -qF 'builder: $0.00 left to pay' report
grep -qF 'Their bills leave out $360,036.00 of the work below them.' report

"$PROGRAM" job.json --on 2023-12-31 > report
grep -qF 'Not counted yet: later dates in 12,001 entries, up to 2026-12-31.' report

"$PROGRAM" job.json --on 2027-12-31 --timeline > timeline
tail -n 1 timeline | grep -q 's99 .* expired  *\$0\.00$'

# Every estimate is open, until the waiver for a joint check closes it.
large_job billed estimates > billed.json

"$PROGRAM" billed.json --on 2027-01-04 > report
[ "$(grep -c 'through 2026-12-31, to close its estimate$' report)" = 100 ]
grep -qF 'could still file for $40,000.00.' report

"$PROGRAM" billed.json --on 2027-01-04 --plan > plan
[ "$(grep -c 'Joint check to s.*: \$0\.36, for a conditional waiver through 2026-12-31$' plan)" = 100 ]
grep -qxF '  Check to builder: $399,964.00, for a conditional waiver through 2026-12-31' plan

# Every estimate is limited to the $1 that a final waiver excepts.
large_job billed estimates final > final.json

"$PROGRAM" final.json --on 2027-01-04 > report
[ "$(grep -c '^  s[0-9]*  *\$1\.00  through 2027-03-31$' report)" = 100 ]
grep -qF 'could still file for $136.00.' report

# Only its first waiver takes effect, so each supplier can still file for its last $0.36.
large_job billed estimates one_check > shared.json

"$PROGRAM" shared.json --on 2027-01-04 > report
[ "$(grep -c '^  s[0-9]*  *\$0\.36  through 2027-03-31$' report)" = 100 ]

# The subcontractor's $36 falls on the newest delivery, where $0.36 of it is a supplier's claim too.
large_job billed estimates sub > chain.json

"$PROGRAM" chain.json --on 2027-01-04 --plan > plan
[ "$(grep -c 'Joint check to s.*: \$0\.36,' plan)" = 100 ]
grep -qxF '  Waiver from sub: conditional on the joint check to s99, through 2026-12-28, except $35.64' plan
grep -qxF '  Hold back $35.64 for sub' plan
