// deposit FOLDER [--lifespans FILE]
//
// Prints the tenant's statement on standard output, and the manager's flags on standard error.
import cli
import io
import system
import ./jobs { Job }
import ./liability
import ./reading
import ./records { Finding, Observation, Records }
import ./review
import ./settlement
import ./sheet
import ./statement
import ./surcharges

// Prints a tenant's itemized deposit statement. FOLDER holds tenancy.csv, move-in.csv,
// move-out.csv, invoices.csv, installed.csv and lifespans.csv, and may hold jobs.csv. Deductions
// that lack evidence are left out and listed on standard error, and the exit code is then 1.
data Options {
  folder: cli.File,
  lifespans: cli.File?,  // use this table of lifespans, and not the folder's
}

Options is cli.Cli { folder as "FOLDER", lifespans as "--lifespans FILE" }

table Exit    | code: u8 {
  complete    | 0
  flagged     | 1
  bad_input   | 2
  output_lost | 3
}

// Standard output is for the tenant. Only the statement goes there, and what cli prints for --help.
claim never uses Console except [cli.read, cli.report, io.write_stdout]
claim never uses io.write_stdout except [run]

// No statement is made while damage recorded at move-in matches no item of the move-out inspection.
claim before statement.text(case, _) {
  every seen in case.move_in {
    if seen.condition is :damage { case.move_out.any(found => found.item.key == seen.item.key) }
  }
}

data Failure { exit: Exit, messages: List<Text> }

fn load<T: Owned>(path: Path, parse: fn(Str) -> T fails sheet.Mistake) -> T {
  text = io.read_text(path) catch e {
    hint = if e.reason is :not_utf8 { " (save it as CSV UTF-8)" } else { "" }
    fail Failure { exit: :bad_input, messages: [e.unquoted() + hint] }
  }

  parse(text) catch mistake {
    fail Failure { exit: :bad_input, messages: ["{path}:{mistake.line}: {mistake.message}"] }
  }
}

// A folder needn't have this file, but one that's there has to be readable.
fn load_jobs(path: Path, findings: [Finding]) -> Map<Text, Frozen<Job>> {
  is_there = io.exists(path) catch e { fail Failure { exit: :bad_input, messages: [e.unquoted()] } }
  if is_there { load(path, text => reading.jobs_by_key(text, findings)) } else { Map() }
}

fn load_records(options: Options) -> Records {
  folder = options.folder.path()
  lifespans: Path = if options.lifespans is some(file) {
    file.path()
  } else {
    "{folder}/lifespans.csv"
  }

  tenancy = load("{folder}/tenancy.csv", text => reading.tenancy(text))
  move_in = load("{folder}/move-in.csv", text => reading.move_in(text))
  move_out = load("{folder}/move-out.csv", text => reading.move_out(text))
  known_jobs = load_jobs("{folder}/jobs.csv", move_out)
  Records {
    tenancy,
    move_in,
    move_out,
    bills: load("{folder}/invoices.csv", text => reading.bills(text, known_jobs)),
    installations: load("{folder}/installed.csv", text => reading.installations(text)),
    lifespans: load(lifespans, text => reading.lifespans(text)),
  }
}

fn check_old_damage(folder: Path, case: Records) {
  // Nothing else is refused here, so an item with only `good` or `wear` rows may be left out.
  claim fails == any seen in case.move_in {
    seen.condition is :damage and every found in case.move_out { found.item.key != seen.item.key }
  }

  unmatched = liability.unmatched_damage(case.move_in, case.move_out)
  if unmatched.is_empty() { return }
  fail Failure {
    exit: :bad_input,
    messages: unmatched.map(seen => unmatched_message(folder, seen)),
  }
}

fn unmatched_message(folder: Path, seen: Observation) -> Text {
  "{folder}/move-in.csv:{seen.row}: \"{seen.item.text}\" has damage, but no row of move-out.csv "
    + "names it. Correct the spelling, or add the item to move-out.csv."
}

fn run(options: Options) -> Exit {
  // The tenant gets the statement for the records that were read, and nothing else.
  claim if succeeds {
    any load_records(_) returned case {
      any settlement.settle(settled_case) returned settled {
        settled_case == case and io.printed() == statement.text(case, settled).bytes
      }
    }
  }

  // The run counts as complete only if nothing is flagged. Otherwise the manager gets the flags.
  claim if succeeds {
    last settlement.settle(_) returned settled
      and result == if settled.flags.is_empty() { Exit.complete } else { Exit.flagged }
  }

  claim if succeeds and result is :flagged {
    last settlement.settle(_) returned settled
      and last io.print_error(message) returned _
      and message.contains(review.text(settled.flags).trim_end())
  }

  // A mistake in the input prints no statement.
  claim if fails Failure { exit: :bad_input, .. } { io.write_stdout never called }

  case = load_records(options)
  check_old_damage(options.folder.path(), case)
  settled = settlement.settle(case) catch e {
    message: Text = match e {
      settlement.TotalTooLarge(_) => "the deductions are too large to add up"
      surcharges.WorkTooLarge(sum) =>
        "{options.folder.path()}/invoices.csv:{sum.row}: this invoice's work is too large to add up"
    }

    fail Failure { exit: :bad_input, messages: [message] }
  }

  io.write_stdout(statement.text(case, settled)) catch e {
    fail Failure { exit: :output_lost, messages: ["the statement is incomplete: {e.unquoted()}"] }
  }

  if settled.flags.is_empty() { return :complete }

  // These come last, so that they don't scroll out of the manager's sight.
  io.print_error("\n" + review.text(settled.flags).trim_end())
  :flagged
}

fn main() -> u8 {
  options = cli.read<Options>("deposit") catch e { return cli.report(e) }
  exit = run(options) catch failure {
    for message in failure.messages { Log.line("deposit: {system.unquoted_line(message)}") }
    return failure.exit.code
  }

  exit.code
}
