import server/scenarios { CommandResult, run_command }

const cottage: Str = embed "../examples/cottage.json"
const expected_report: Str = embed "../test/expected/report.txt"
const expected_timeline: Str = embed "../test/expected/timeline.txt"
const expected_plan: Str = embed "../test/expected/plan.txt"

fn with_tool(scene: fn()) {
  scenarios.run(main, autostart: false, files: [("job", cottage)], scene)
}

test "the cottage's report, timeline and plan" with scenarios {
  with_tool(() => {
    expect run_command("job --on 2026-07-06") == CommandResult { stdout: expected_report }
    expect run_command("- --on 2026-07-06", cottage) == CommandResult { stdout: expected_report }
    expect run_command("job --timeline --on 2026-12-31")
      == CommandResult { stdout: expected_timeline }
    expect run_command("job --plan --on 2026-07-06") == CommandResult { stdout: expected_plan }
  })
}

test "the words change as the job goes on" with scenarios {
  (arguments, words) = each(
    ("2026-01-01", "Who could still file\n  None.\n"),
    ("2026-01-01 --timeline", "Nobody had a claim on any day through 2026-01-01.\n"),
    ("2026-04-06", "already signed, but $40,000.00 stays open until its payment clears"),
    ("2026-04-06", "$0.00 left to pay, if the $40,000.00 that you sent clears"),
    ("2026-05-20", "no deadline yet, but has to give notice by 2026-05-26 to keep it all"),
    ("2026-06-25", "Not safe yet. No completion is recorded since the last work."),
    ("2026-07-31", "Not safe yet. Ridge Lumber could still file for $14,200.00."),
    ("2026-08-01", "$31,000.00 left to pay\n    Safe to pay now."),
  )
  with_tool(() => {
    expect run_command("job --on {arguments}").stdout.contains(words)
  })
}

test "the advice doesn't offer a payment of nothing, or promise a day that never comes"
    with scenarios {
  with_tool(() => {
    paid_off = cottage.replace(
      `"to": "Oak Builders", "amount": 40000`,
      `"to": "Oak Builders", "amount": 71000`,
    )
    expect run_command("- --on 2026-08-01", paid_off).stdout
      .contains("$0.00 left to pay\n    Nobody under them could still file.\n")

    endless = cottage.replace(`"days": 90`, `"days": 9999999`)
    expect run_command("- --on 2026-06-30", endless).stdout
      .contains("It will be safe once they're paid or their waivers take effect.")
  })
}

test "the default day is the local date" with scenarios {
  with_tool(() => {
    for (setting, offset) in [("WEST12", -12h), ("EAST-12", 12h)] {
      date = time.date(Clock.now() + offset)
      expect run_command("TZ={setting} job").stdout.starts_with("Exposure on {date}:")
    }
  })
}

test "a mistake in the job exits with 1, and one in the command with 2" with scenarios {
  with_tool(() => {
    expect run_command("-", cottage.replace(`"to": "Vega`, `"to": "Vga`)) == CommandResult {
      exit_code: 1,
      stderr: "liens: history[10]: \"Vga Plumbing\" isn't one of the parties\n",
    }

    expect run_command("-", "\{")
      == CommandResult { exit_code: 1, stderr: "liens: must be JSON, but ends too soon\n" }
    expect run_command("other")
      == CommandResult { exit_code: 2, stderr: "liens: \"other\": no such file or folder\n" }
    expect run_command("job --on 2026-02-30").exit_code == 2
  })
}

test "a damaged file is refused or reported on, with no panic" (position: u16, new_byte: u8) {
  var source = copy cottage.bytes
  source[Int(position) % source.size] = new_byte
  job = Job.from_json(source) catch _ { return }

  last = Date { year: 9999, month: 12, day: 31 }
  expect status_report(job, last).starts_with("Exposure on 9999-12-31")
  expect timeline_report(job, last).starts_with("Date")
  expect plan_report(job, Date { year: 2026, month: 7, day: 6 }).starts_with("Checks to write")
}

test "an amount on an unconditional waiver is a mistake in the job" with scenarios {
  with_tool(() => {
    job = cottage.replace(
      `"type": "completion_notice",`,
      `"type": "unconditional_waiver", "party": "Bay Pipe", "through": "2026-06-01", "amount": 8000,`,
    )
    expect run_command("- --on 2026-07-06", job) == CommandResult {
      exit_code: 1,
      stderr: "liens: history[13]: an unconditional waiver can't have an \"amount\"\n",
    }
  })
}

test "a waiver that names its signer's own check to a supplier is a mistake in the job"
    with scenarios {
  job = `
    {
      "rules": {"filing": {"days": 90, "after": "completion"}},
      "parties": [
        {"name": "Oak", "hired_by": "owner"},
        {"name": "Vega", "hired_by": "Oak"},
        {"name": "Bay", "hired_by": "Vega"}
      ],
      "history": [
        {"type": "delivery", "date": "2026-05-05", "party": "Bay", "amount": 2000},
        {"type": "payment", "date": "2026-05-15", "id": "v1",
          "to": "Bay", "amount": 2000, "cleared": "2026-05-15"},
        {"type": "conditional_waiver", "date": "2026-05-15", "party": "Vega",
          "through": "2026-05-05", "payment": "v1", "amount": 2000}
      ]
    }
    `
  with_tool(() => {
    expect run_command("- --on 2026-06-02", job) == CommandResult {
      exit_code: 1,
      stderr: "liens: history[2]: the payment \"v1\" doesn't pay the party that signed\n",
    }
  })
}

test "a waiver that's only maybe final is a mistake in the job" with scenarios {
  with_tool(() => {
    job = cottage.replace(
      `"type": "completion_notice",`,
      `"type": "unconditional_waiver", "party": "Bay Pipe", "through": "2026-06-01", "final": "maybe",`,
    )
    expect run_command("- --on 2026-07-06", job) == CommandResult {
      exit_code: 1,
      stderr: "liens: \"history[13].final\": must be true or false\n",
    }
  })
}

test "asking for both the plan and the timeline is a mistake in the command" with scenarios {
  with_tool(() => {
    expect run_command("job --on 2026-07-06 --plan --timeline") == CommandResult {
      exit_code: 2,
      stderr: "liens: --plan and --timeline can't be used together\n",
    }
  })
}
