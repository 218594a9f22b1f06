// What `fit` and `check` leave at --out, whatever goes wrong.

import server/scenarios { CommandResult, check_all_or_nothing, read_file, run_command, write_file }
import ./check { first_findings, site_loads }
import ./fit { small_report }
import ./main { expect_bad_command_line, results, small, small_fit, with_tool }

test "fit won't write over the spectra" with scenarios {
  with_tool(() => {
    result = run_command("fit small.csv --out ./small.csv")
    expect_bad_command_line(result, "--out would overwrite the spectra")
    expect scenarios.read_file_bytes("small.csv") == small
  })
}

test "check won't write over the results" with scenarios {
  with_tool(() => {
    result = run_command("check small.json results.csv -o {each("results.csv", "./results.csv")}")
    expect_bad_command_line(result, "--out would overwrite the results")
    expect scenarios.read_file_bytes("results.csv") == results
  })
}

test "whatever fails in a fit, the model is the old one or the new one" with scenarios {
  with_tool(() => check_all_or_nothing("fit known.csv -o old.json --max-factors 3"))
}

test "whatever fails in a check, the model is the old one or the new one" with scenarios {
  with_tool(() => check_all_or_nothing("check small.json results.csv -o small.json"))
}

fn fail_disk_calls(calls: [Int]) {
  scenarios.main_host().edit_disk(disk => { disk.failing_calls = copy calls })
}

// Runs a command that should save `finished`, with each of its disk calls failing in turn.
fn expect_honest_exit_codes(command: Str, out: Str, finished: Str, stays_broken: Bool) {
  before = read_file(out)
  var code = 0
  for good_calls in 0..60 {
    fail_disk_calls([good_calls] + List.filled(if stays_broken { 100 } else { 0 }, 0))
    code = run_command("{command} -o {out}").exit_code
    fail_disk_calls([])

    after = read_file(out)
    match code {
      0 => expect after == finished
      3 => expect after == finished or (stays_broken and after == before)
      else => expect code == 2 and after == before
    }

    if before is some(earlier) {
      write_file(out, earlier)
    } else if after is not none {
      scenarios.remove_file(out)
    }
  }

  expect code == 0  // So every call has had its turn.
}

test "whichever disk call fails in a fit, exit code 2 means that --out is as it was"
    with scenarios {
  out = each("old.json", "new.json")
  stays_broken = each(false, true)
  fitted = small_fit.model.encode()
  command = "fit small.csv --max-factors 6"
  with_tool(() => expect_honest_exit_codes(command, out, fitted, stays_broken))
}

test "whichever disk call fails in a check, exit code 2 means that --out is as it was"
    with scenarios {
  out = each("small.json", "new.json")
  stays_broken = each(false, true)
  with_tool(() => {
    expect run_command("check small.json later.csv -o wanted.json").exit_code == 0
    wanted = read_file("wanted.json") else panic("no model was saved")
    expect_honest_exit_codes("check small.json later.csv", out, wanted, stays_broken)
  })
}

test "a disk that fails once fit's model is in place gives exit code 3" with scenarios {
  with_tool(() => {
    scenarios.set_disk_fault(:error_after(1))
    expect run_command("fit small.csv -o old.json --max-factors 6") == CommandResult {
      exit_code: 3,
      stdout: small_report,
      stderr: "protein: \"old.json\": the system reported an error; the new model may be in place, so fit again\n",
    }
  })
}

// Fitting again would drop the corrections.
test "after a check exits with 3, the advice is to check again" with scenarios {
  with_tool(() => {
    scenarios.set_disk_fault(:error_after(1))
    result = run_command("check small.json results.csv -o small.json")
    expect result.exit_code == 3 and result.stdout == first_findings
    expect result.stderr.ends_with("; the new model may be in place, so check again\n")
  })
}

test "a fit whose report can't be printed saves nothing" with scenarios {
  with_tool(() => {
    fitting = scenarios.start_command("fit small.csv -o old.json", has_piped_output: true)
    fitting.close_output()
    expect fitting.wait_for_exit(10s) == 2
    expect read_file("old.json") == "an earlier model"
  })
}

test "a check whose report can't be printed saves nothing" with scenarios {
  with_tool(() => {
    checking =
      scenarios.start_command("check small.json results.csv -o new.json", has_piped_output: true)
    checking.close_output()
    expect checking.wait_for_exit(10s) == 2
    expect read_file("new.json") is none
  })
}

test "loads are answered by the old model or the new one while a check saves" with scenarios {
  with_tool(() => {
    write_file("loads.csv", site_loads)
    checking = "check small.json results.csv -o small.json"
    scenarios.check_concurrent(checking, "predict small.json loads.csv")
  })
}
