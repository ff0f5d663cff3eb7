// The output folder is replaced whole, or not at all.
import server/scenarios {
  CommandResult, check_all_or_nothing, check_concurrent, read_file, run_command, write_file,
}
import ./mills { with_example, with_horse_feed, write_limits }

test "a folder with other files in it isn't replaced" with scenarios {
  with_example(() => {
    expect run_command("in in") == CommandResult {
      exit_code: 3,
      stderr: "weighings: won't replace in, since it holds formulas.csv\n",
    }

    expect read_file("in/formulas.csv") is not none
  })
}

test "a folder that's named like an output file isn't replaced, and its files survive"
    with scenarios {
  with_horse_feed(() => {
    name = each("batches.csv", "premixes.csv", "drift.csv", "withheld.csv")
    write_file("out/{name}/keep.txt", "mine\n")
    result = run_command("in out")
    expect read_file("out/{name}/keep.txt") == "mine\n"
    expect result == CommandResult {
      exit_code: 3,
      stderr: "weighings: won't replace out, since it holds {name}\n",
    }
  })
}

test "whatever fails, the output is all from one run" with scenarios {
  set_time_limit(120s)
  with_example(() => {
    write_limits("")
    expect run_command("in out").exit_code == 0
    check_all_or_nothing("in out --premix-batch 50")
  })
}

test "two runs at once act as if one ran after the other" with scenarios {
  set_time_limit(120s)
  with_example(() => {
    write_limits("")
    check_concurrent("in out", "in out --premix-batch 50", busy: ["busy"])
  })
}
