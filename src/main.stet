// The command, which reads a job file and prints a report. It changes no file.

import cli
import io
import system
import time { Date }
import zone
import ./job { Job }
import ./report { plan_report, status_report, timeline_report }

// Shows who could still place a lien on a home building job, and for how much.
data Options {
  job: cli.FileOrDash,  // the job file, or - for standard input
  on: Date?,            // the day to report on, such as 2026-07-15 (default: today)
  timeline: Bool,       // show how each claim changed, up to that day
  plan: Bool,           // show which checks to write on that day
}

Options is cli.Cli { job as "JOB", on as "--on DATE" }

// It has to be the local date. In an American evening, UTC's would end a right a day early.
fn today() -> Date { zone.local(system.time_zone()).to_local(Clock.now()).date }

fn report_error(exit_code: u8, message: Str) -> u8 {
  io.report(exit_code, "liens: {system.unquoted_line(message)}")
}

fn main() -> u8 {
  options = cli.read<Options>("liens") catch e { return cli.report(e) }
  if options.plan and options.timeline {
    return report_error(2, "--plan and --timeline can't be used together")
  }

  date = (options.on else today()) catch e { return report_error(2, "{e}") }
  source = io.reader_or_stdin(options.job.path()).read_all() catch e {
    return report_error(2, "{e}")
  }

  job = Job.from_json(source) catch e { return report_error(1, "{e}") }

  text = if options.timeline {
    timeline_report(job, date)
  } else if options.plan {
    plan_report(job, date)
  } else {
    status_report(job, date)
  }

  io.write_stdout(text) catch e { return report_error(3, "the output is incomplete: {e}") }

  0
}
