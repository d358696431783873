// Expects the whole program to say what the model does, of checks and figures that are drawn.
import random { Rng }
import server/scenarios { CommandResult, run_command, write_file }
import ./main
import ./model { Dimension, Row, Rule }
import ./model_check_text { rule_text }
import ./model_drawing {
  draw_conditional_rule, draw_figures, draw_rule, draw_rule_with_zeros, draw_scattered, one_of,
  some_of,
}
import ./model_reports {
  cited, evaluation_blocks, evaluation_lines, exit_code, expected, seen, summary, to_cite,
}

fn compare_with_model(
  seed: u64,
  draw: fn(edit Rng, [Dimension]) -> Rule,
  is_scattered: Bool = false,
) {
  var rng = random.new(seed)
  dimensions = some_of(edit rng, Dimension.all, 1, 4)
  (rows, files) = if is_scattered {
    draw_scattered(edit rng)
  } else {
    draw_figures(edit rng, dimensions)
  }

  scenarios.run(main.main, autostart: false, files: [("f0", files[0]), ("f1", files[1])], () => {
    // The last two checks may name dimensions that no row has.
    for round in 0..12 {
      rule = if round < 10 { draw(edit rng, dimensions) } else { draw(edit rng, Dimension.all) }
      write_file("c", rule_text(rule))
      result = run_command("--json c f0 f1")
      entries = model.entries(rule, rows)
      Log.line("{rule_text(rule)}")  // A failure shows this.
      expect result.stdout.lines().map(line => seen(line)) == entries.map(entry => expected(entry))
      expect result.exit_code == exit_code(entries)
      expect result.stderr.lines().map(line => copy line).sorted()
        == model.warnings(rule, rows).map(warning => "crosscheck: warning: check c {warning}")

      plain = run_command("c f0 f1")
      expect cited(plain.stdout) == entries.map(entry => to_cite(entry))
      expect plain.stdout.lines().last() == summary(entries)
      expect plain.exit_code == exit_code(entries)
      expect plain.stderr == result.stderr
    }
  })
}

test "the groups, outcomes, ranges, figures and warnings match the model" (seed: u64)
    with scenarios {
  compare_with_model(seed, draw_rule)
}

test "checks with conditions match the model" (seed: u64) with scenarios {
  compare_with_model(seed, draw_conditional_rule)
}

test "checks on scattered figures match the model" (seed: u64) with scenarios {
  compare_with_model(seed, draw_rule_with_zeros, is_scattered: true)
}

test "a check is reported the same, whatever checks come before it" (seed: u64) with scenarios {
  var rng = random.new(seed)
  dimensions = some_of(edit rng, Dimension.all, 1, 3)
  (_, files) = draw_figures(edit rng, dimensions)
  checks = List.filled_by(6, at => {
    rule_text(draw_rule(edit rng, dimensions)).replace("check c", "check c{at}")
  })

  scenarios.run(main.main, autostart: false, files: [("f0", files[0]), ("f1", files[1])], () => {
    apart = checks.map(check => {
      write_file("c", check)
      run_command("--json c f0 f1")
    })

    write_file("c", checks.join("\n"))
    together = run_command("--json c f0 f1")
    expect together.stdout == apart.map(result => result.stdout).join("")
    expect together.stderr == apart.map(result => result.stderr).join("")
  })
}

fn compare_one_period(rule: Rule, rows: [Row], year: Int) {
  result = run_command("--period {year} --json c f0 f1")
  if rows.all(row => row.place.get(:period) != year) {
    stderr = "crosscheck: no row has the period \"{year}\"\n"
    expect result == CommandResult { exit_code: 2, stderr }
    return
  }

  entries = model.entries(rule, rows, year)
  expect result.stdout.lines().map(line => seen(line)) == entries.map(entry => expected(entry))
  expect result.exit_code == exit_code(entries)

  plain = run_command("--period {year} c f0 f1")
  expect cited(plain.stdout) == entries.map(entry => to_cite(entry))
  expect plain.stdout.lines().last() == summary(entries)
  expect plain.exit_code == exit_code(entries)

  // What stays is word for word as it is without the option.
  whole = run_command("--json c f0 f1")
  expect evaluation_lines(result.stdout) == evaluation_lines(whole.stdout).filter(line => {
    line.contains("\"group\":\{\"period\":\"{year}\"") or not line.contains(`"group":{"period"`)
  })

  whole_plain = run_command("c f0 f1")
  expect evaluation_blocks(plain.stdout) == evaluation_blocks(whole_plain.stdout).filter(block => {
    block.contains("  period = {year}") or not block.contains("  period = ")
  })

  expect result.stderr == whole.stderr and plain.stderr == whole.stderr
}

test "one period alone matches the model, and the report on all periods" (seed: u64)
    with scenarios {
  var rng = random.new(seed)
  dimensions = [Dimension.period] + some_of(edit rng, Dimension.all.filter(d => d != :period), 0, 2)
  (rows, files) = draw_figures(edit rng, dimensions)
  scenarios.run(main.main, autostart: false, files: [("f0", files[0]), ("f1", files[1])], () => {
    for round in 0..8 {
      rule = if round < 6 {
        draw_rule(edit rng, dimensions)
      } else {
        draw_conditional_rule(edit rng, dimensions)
      }

      year = one_of(edit rng, Dimension.period.values())
      write_file("c", rule_text(rule))
      Log.line("{rule_text(rule)}")  // A failure shows this.
      compare_one_period(rule, rows, year)
    }
  })
}
