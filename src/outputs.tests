// Runs the real main, to see what it saves.
import server/scenarios { check_concurrent, read_file, run_command }
import ./commands {
  example, expect_nothing_written, expected_child, expected_parent, failure, split_example,
  split_proj, summary, with_zone, zone_path,
}

test "no file is overwritten" with scenarios {
  command = "split {zone_path} proj.example.org --ns a.net"
  with_zone(example, () => {
    for outputs in ["--parent {zone_path} --child c", "--parent p --child {zone_path}"] {
      expect run_command("{command} {outputs}") == failure(3, "{zone_path}: it already exists")
    }

    expect run_command("{command} --parent c --child c").exit_code == 2
    expect read_file(zone_path) == example
    expect_nothing_written()
  })
}

test "one file under two spellings is refused, and nothing is written" with scenarios {
  outputs = each("--parent p --child ./p", "--parent ./p --child p")
  with_zone(example, () => {
    expect run_command("split {zone_path} proj.example.org --ns a.net {outputs}")
      == failure(2, "--parent and --child name the same file")
    expect read_file("p") is none

    outcome = run_command("{split_proj} --ns a.net")
    expect outcome.exit_code == 0 and outcome.stdout == summary(9, 10)
  })
}

test "two runs at once never leave a pair of files that don't match" with scenarios {
  other = each(split_example, "{split_proj} --ns a.net")
  with_zone(example, () => check_concurrent(split_example, other, busy: ["already exists"]))
}

test "whatever fails, the parent never exists without its child, and a second run finishes"
    with scenarios {
  with_zone(example, () => {
    simulate(() => { _ = run_command(split_example) })
    parent = read_file("p")
    child = read_file("c")
    expect child is none or child == expected_child
    expect parent is none or (parent == expected_parent and child == expected_child)

    expect run_command(split_example).exit_code == 0
    expect read_file("p") == expected_parent and read_file("c") == expected_child
    expect read_file(zone_path) == example
  })
}
