// olive-payouts TERMS TICKETS OUT [--receipts FILE]
//
// Reads the files, and either saves the whole payout in the new folder OUT or says what holds
// it up.
import cli
import file_trees
import glue
import io
import system
import ./division { WrongShares }
import ./held { Cause, Held }
import ./payout { Payout }
import ./sheet
import ./statement

// The only thing that's ever written is one whole folder, which can't take an earlier one's place.
claim never uses files except [
  io.read_text,
  file_trees.save_tree_with,
  file_trees.TreeWriter.add_file,
  file_trees.TreeWriter.add_folder,
]

claim before file_trees.save_tree_with(_, options, _) {
  not options.replace_target
    and not options.allow_empty_target
    and not file_trees.save_tree_with called
}

// Nothing is written while anything holds up the payout.
claim before file_trees.save_tree_with(_, _, _) { Payout.of returned _ }

// The treasurer is never told that a payout is saved when it isn't, or when a power cut could still
// lose it. Apart from the help, nothing is printed to standard output before then.
claim before file_trees.save_tree_with(_, options, _) { options.durable }
claim before io.write_stdout(_) { file_trees.save_tree_with returned _ }
claim never uses Console except [cli.read, cli.report, io.write_stdout]

// Divides a season's oil sales among a cooperative's growers, to the cent.
data Options {
  terms: cli.File,      // a CSV of the sales, costs, fees, grades, possible yields and members
  tickets: cli.File,    // a CSV of the delivery tickets
  out: cli.File,        // a new folder for the payout sheet and the statements
  receipts: cli.File?,  // a CSV of the members' oil taken home, advances and debts
}

Options is cli.Cli {
  terms as "TERMS", tickets as "TICKETS", out as "OUT", receipts as "--receipts FILE"
}

table Exit   | code: u8 {
  held       | 1
  unreadable | 2
  unwritable | 3
  no_shares  | 4
}

// `details` are lines to print before the message.
data Failure { exit: Exit, message: Text, details: List<Text> = [] }

fn read_input(file: cli.File) -> Text {
  io.read_text(file.path()) catch e {
    advice = if e.reason is :not_utf8 { " (save it as \"CSV UTF-8\")" } else { "" }
    fail Failure { exit: :unreadable, message: "{e.unquoted()}{advice}" }
  }
}

// Returns the file that the problems are listed under, if any one is at fault.
fn Options.file_for(self, cause: Cause) -> cli.File? {
  match cause {
    :terms => @terms
    :tickets | :points => @tickets
    :receipts => @receipts
    :total_of_receipts | :over_a_trillion | :pot_below_zero => none
  }
}

fn held_up(held: Held, options: Options) -> Failure {
  details = held.problems.map(problem => {
    file = options.file_for(held.cause) else return problem.message
    place = if problem.line is some(line) { ", line {line}" } else { "" }
    "{file.text()}{place}: {problem.message}"
  })

  count = details.size.with_noun("problem", "problems")
  Failure { exit: :held, message: "the payout is held up, with {count} to settle", details }
}

fn no_shares(reason: Str) -> Failure {
  Failure { exit: :no_shares, message: "{reason}, so nothing was written" }
}

fn work_out(options: Options) -> Payout {
  terms_text = read_input(options.terms)
  tickets_text = read_input(options.tickets)
  var receipts_text: Text? = none
  if options.receipts is some(file) { receipts_text = read_input(file) }

  Payout.read(terms_text, tickets_text, receipts_text) catch e {
    fail match e {
      Held(held) => held_up(held, options)
      WrongShares(_) => no_shares("Python's shares failed the whole-number check")
      glue.LibraryError(exception) => no_shares("Python failed ({exception.message})")
      NoAnswer(_) => no_shares("Python didn't answer")
    }
  }
}

// The folder appears whole or not at all. It has to be new, since money may already have been paid
// from an earlier one.
fn save(result: Payout, out: Path) {
  options = system.TreeOptions {
    max_total_bytes: Size.largest(),
    max_entries: Size.largest(),
    mode: 0o666,
  }

  file_trees.save_tree_with(out, options, (edit tree) => {
    tree.add_file("payouts.csv", add => add(sheet.as_csv(result)))
    tree.add_folder("statements")
    statement.for_each(result, (member, text) => {
      tree.add_file("statements/member-{member}.txt", add => add(text))
    })
  })
}

fn run(options: Options) {
  claim if succeeds { file_trees.save_tree_with returned _ }

  result = work_out(options)
  out = options.out.text()
  save(result, options.out.path()) catch e {
    fail Failure { exit: :unwritable, message: "couldn't save the payout in {out}: {e}" }
  }

  io.write_stdout("{sheet.summary(result)}Saved in {out}\n") catch e {
    fail Failure {
      exit: :unwritable,
      message: "the payout is saved in {out}, but its summary was lost: {e}",
    }
  }
}

fn main() -> u8 {
  // Only a saved payout exits with 0, unless the run ended at the command line, as --help does.
  claim if result == 0 { file_trees.save_tree_with returned _ or cli.report called }

  // A second --receipts would otherwise hide the first, and its advances would be paid again.
  options = cli.read<Options>("olive-payouts", reject_repeats: true) catch e {
    return cli.report(e)
  }

  run(options) catch failure {
    for line in failure.details { io.print_error(line) }
    return io.report(failure.exit.code, "olive-payouts: {system.unquoted_line(failure.message)}")
  }

  0
}
