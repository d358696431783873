// crosscheck CHECKS FIGURES...
//
// Reads all of its input first, so that a mistake in a file never leaves half a report.
import cli
import io
import scan
import system
import ./checks { Check }
import ./figures { Submission }
import ./figures_csv
import ./pairing { Evaluator, Surveys }
import ./parser
import ./period
import ./plan { Plan }
import ./report { Tally }
import ./report_json
import ./tags { Tag, Tags }
import ./warnings

// Evaluates checks on reported figures, allowing for their rounding. Exits with 0 if all that
// applied passed, 1 if any failed, 3 if none failed but some lacked data, and 2 if it couldn't
// finish.
data Options {
  checks: cli.File,  // a file of checks
  figures: Files,    // CSV files with the columns item, value, rounding and any dimensions
  problems: Bool,    // leave out the evaluations that passed or weren't applicable
  json: Bool,        // print a line of JSON for each evaluation
  period: Text?,     // leave out the evaluations of every other period, and don't count them
}

type Files = List<cli.File> where it.size > 0

Options is cli.Cli {
  checks as "CHECKS", figures as "FIGURES", period as "--period PERIOD"
}

type BadInput { message: Text }

fn read_checks(file: cli.File) -> List<Check> {
  parser.parse(read_text(file)) catch scan.ParseError(e) {
    fail BadInput { message: "{file}:{e.line}:{e.column}: {e.message}" }
  }
}

fn read_figures(files: [cli.File]) -> Submission {
  var submission = Submission.new()
  for file in files {
    figures_csv.read_into(edit submission, "{file}", read_text(file)) catch figures_csv.BadRow(e) {
      fail BadInput { message: "{file}:{e.line}: {e.message}" }
    }
  }

  submission
}

fn refuse_unknown_period(wanted: Text, submission: Submission) {
  if not submission.has_tag(Tag { dimension: period.dimension, value: wanted }) {
    fail BadInput { message: "no row has the period \"{wanted}\"" }
  }
}

fn read_text(file: cli.File) -> Text {
  io.read_text(file.path()) catch e { fail BadInput { message: "{e.unquoted()}" } }
}

// Prints each evaluation as soon as it's made, since the report can be far larger than the input.
fn print_report(
  checks: [Check],
  submission: Submission,
  options: Options,
  print: fn([u8]) fails io.Error,
) -> Tally {
  // Something lacks data unless each value that a `for each` lists has an evaluation that counts,
  // or is another period.
  claim if succeeds and result.lacking_data <= 0 {
    every check in checks { evaluates_all_listed(check, submission, options.period) }
  }

  // No group of another period is evaluated, so none can be shown or counted.
  claim before Evaluator.evaluate(_, group) {
    if options.period is some(wanted) and group.get("period") is some(own) { own == wanted }
  }

  // Nor is another period said to have no figures.
  claim before report.unmatched_value(tag) { not is_other_period(tag, options.period) }
  claim before report_json.unmatched_value(_, tag) { not is_other_period(tag, options.period) }

  var tally = Tally {}, surveys = Surveys.new()
  for check in checks {
    print_check(check, submission, options, edit surveys, edit tally, print)
  }

  if not options.json { print(report.summary(tally)) }
  tally
}

fn print_check(
  check: Check,
  submission: Submission,
  options: Options,
  edit surveys: Surveys,
  edit tally: Tally,
  print: fn([u8]) fails io.Error,
) {
  proved require surveys.are_of(submission)
  claim surveys.are_of(submission)
  claim tally.lacking_data >= old tally.lacking_data
  claim if succeeds and tally.lacking_data == old tally.lacking_data {
    evaluates_all_listed(check, submission, options.period)
  }

  plan = Plan(check, submission)
  for warning in warnings.of(check, plan, submission) {
    Log.line("crosscheck: warning: {system.unquoted_line(warning)}")
  }

  groups = pairing.groups(plan, submission, options.period, edit surveys)
  if groups.is_empty() {
    tally.add(:lacking_data)
    return print(if options.json { report_json.unmatched(check) } else { report.unmatched(check) })
  }

  evaluator = Evaluator(plan, submission, groups.size)
  var needs_heading = true
  for group in groups {
    evaluation = evaluator.evaluate(group)
    tally.add(evaluation.outcome)
    if options.problems and evaluation.outcome is :passed | :not_applicable { continue }
    if options.json {
      print(report_json.entry(check, plan, evaluation))
    } else {
      if replace(edit needs_heading, false) { print(report.heading(check)) }
      print(report.entry(plan, evaluation))
    }
  }

  for tag in unmatched_values(check, groups, options.period) {
    tally.add(:lacking_data)
    if options.json {
      print(report_json.unmatched_value(check, tag))
    } else {
      if replace(edit needs_heading, false) { print(report.heading(check)) }
      print(report.unmatched_value(tag))
    }
  }
}

// A run for one period asks for no other, even if the check lists it.
fn unmatched_values(check: Check, groups: [Tags], only_period: Text?) -> List<Tag> {
  claim every tag: Tag {
    result.has(tag)
      == (check.lists(tag)
        and not is_other_period(tag, only_period)
        and every group in groups { group.get(tag.dimension) != tag.value })
  }

  listed = check.listed_outside(groups)
  wanted = only_period else return listed
  listed.filter(tag => tag.dimension != period.dimension or tag.value == wanted)
}

spec fn is_other_period(tag: Tag, only_period: Text?) -> Bool {
  only_period is some(wanted) and tag.dimension == "period" and tag.value != wanted
}

spec fn evaluates_all_listed(check: Check, submission: Submission, only_period: Text?) -> Bool {
  Plan(check, submission) returns _ and every tag: Tag {
    if check.lists(tag) and not is_other_period(tag, only_period) {
      pairing.is_evaluated(tag, only_period, Plan(check, submission), submission)
    }
  }
}

fn exit_code(tally: Tally) -> u8 {
  if tally.failed > 0 { 1 } else if tally.lacking_data > 0 { 3 } else { 0 }
}

fn run(options: Options) -> u8 {
  checks = read_checks(options.checks)
  submission = read_figures(options.figures)
  if options.period is some(wanted) { refuse_unknown_period(wanted, submission) }
  var tally = Tally {}
  io.with_stdout(print => tally = print_report(checks, submission, options, print))
  exit_code(tally)
}

fn main() -> u8 {
  options = cli.read<Options>("crosscheck", reject_repeats: true) catch e { return cli.report(e) }
  run(options) catch failure {
    message = match failure {
      BadInput(bad) => bad.message
      io.Error(e) => "the report is incomplete: {e.text()}"
    }

    io.report(2, "crosscheck: {system.unquoted_line(message)}")
  }
}
