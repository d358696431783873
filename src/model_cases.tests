// Expects the whole program to say what the model does, of checks and figures that are drawn.
import random { Rng }
import server/scenarios { CommandResult, run_command, write_file }
import ./main
import ./model { Dimension, Row, Rule }
import ./model_check_text { rule_text }
import ./model_drawing {
  draw_conditional_rule, draw_figures, draw_rule, draw_rule_with_zeros, draw_scattered, one_of,
  some_of,
}
import ./model_reports {
  cited, evaluation_blocks, evaluation_lines, exit_code, expected, seen, summary, to_cite,
}

// Runs the scene on a machine that has the figures in f0 and f1.
fn with_figures(files: [Text], scene: fn()) {
  scenarios.run(main.main, autostart: false, files: [("f0", files[0]), ("f1", files[1])], scene)
}

data Reports { json: CommandResult, plain: CommandResult }

// `year` is the one that --period gives.
fn reports_of(rule: Rule, year: Int? = none) -> Reports {
  Log.line("{rule_text(rule)}")  // A failure shows this.
  write_file("c", rule_text(rule))
  option = year.map(own => "--period {own} ") else ""
  Reports { json: run_command("{option}--json c f0 f1"), plain: run_command("{option}c f0 f1") }
}

fn expect_as_modeled(reports: Reports, rule: Rule, rows: [Row], year: Int? = none) {
  Reports { json, plain } = reports
  entries = model.entries(rule, rows, year)
  expect json.stdout.lines().map(line => seen(line)) == entries.map(entry => expected(entry))
  expect json.exit_code == exit_code(entries)
  expect json.stderr.lines().map(line => copy line).sorted()
    == model.warnings(rule, rows).map(warning => "crosscheck: warning: check c {warning}")

  expect cited(plain.stdout) == entries.map(entry => to_cite(entry))
  expect plain.stdout.lines().last() == summary(entries)
  expect plain.exit_code == exit_code(entries)
  expect plain.stderr == json.stderr
}

fn compare_with_model(
  seed: u64,
  draw: fn(edit Rng, [Dimension]) -> Rule,
  is_scattered: Bool = false,
) {
  var rng = random.new(seed)
  dimensions = some_of(edit rng, Dimension.all, 1, 4)
  (rows, files) = if is_scattered {
    draw_scattered(edit rng)
  } else {
    draw_figures(edit rng, dimensions)
  }

  with_figures(files, () => {
    // The last two checks may name dimensions that no row has.
    for round in 0..12 {
      rule = if round < 10 { draw(edit rng, dimensions) } else { draw(edit rng, Dimension.all) }
      expect_as_modeled(reports_of(rule), rule, rows)
    }
  })
}

fn compare_one_period(rule: Rule, rows: [Row], year: Int) {
  one = reports_of(rule, year)
  if rows.all(row => row.place.get(:period) != year) {
    stderr = "crosscheck: no row has the period \"{year}\"\n"
    expect one.json == CommandResult { exit_code: 2, stderr }
    return
  }

  expect_as_modeled(one, rule, rows, year)

  // What stays is word for word as it is without the option.
  whole = reports_of(rule)
  expect evaluation_lines(one.json.stdout) == evaluation_lines(whole.json.stdout).filter(line => {
    line.contains("\"group\":\{\"period\":\"{year}\"") or not line.contains(`"group":{"period"`)
  })

  expect evaluation_blocks(one.plain.stdout)
    == evaluation_blocks(whole.plain.stdout).filter(block => {
      block.contains("  period = {year}") or not block.contains("  period = ")
    })

  expect one.json.stderr == whole.json.stderr
}

test "the groups, outcomes, ranges, figures and warnings match the model" (seed: u64)
    with scenarios {
  compare_with_model(seed, draw_rule)
}

test "checks with conditions match the model" (seed: u64) with scenarios {
  compare_with_model(seed, draw_conditional_rule)
}

test "checks on scattered figures match the model" (seed: u64) with scenarios {
  compare_with_model(seed, draw_rule_with_zeros, is_scattered: true)
}

test "a check is reported the same, whatever checks come before it" (seed: u64) with scenarios {
  var rng = random.new(seed)
  dimensions = some_of(edit rng, Dimension.all, 1, 3)
  (_, files) = draw_figures(edit rng, dimensions)
  checks = List.filled_by(6, at => {
    rule_text(draw_rule(edit rng, dimensions)).replace("check c", "check c{at}")
  })

  with_figures(files, () => {
    apart = checks.map(check => {
      write_file("c", check)
      run_command("--json c f0 f1")
    })

    write_file("c", checks.join("\n"))
    together = run_command("--json c f0 f1")
    expect together.stdout == apart.map(result => result.stdout).join("")
    expect together.stderr == apart.map(result => result.stderr).join("")
  })
}

test "one period alone matches the model, and the report on all periods" (seed: u64)
    with scenarios {
  var rng = random.new(seed)
  dimensions = [Dimension.period] + some_of(edit rng, Dimension.all.filter(d => d != :period), 0, 2)
  (rows, files) = draw_figures(edit rng, dimensions)
  with_figures(files, () => {
    for round in 0..8 {
      rule = if round < 6 {
        draw_rule(edit rng, dimensions)
      } else {
        draw_conditional_rule(edit rng, dimensions)
      }

      compare_one_period(rule, rows, one_of(edit rng, Dimension.period.values()))
    }
  })
}
