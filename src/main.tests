// These tests run the real main on a simulated machine.
import server/scenarios { CommandResult, run_command, write_file }

const example: Str = embed "../example/example.org.zone"

fn with_tool(scene: fn()) {
  scenarios.run(main, autostart: false, files: [("in", example)], scene)
}

fn failure(exit_code: u8, message: Str) -> CommandResult {
  CommandResult { exit_code, stderr: "zonesplit: {message}\n" }
}

test "records prints each record in full" with scenarios {
  with_tool(() => {
    write_file("small", "$TTL 1h\nwww A 192.0.2.1\n  60 MX ( 10\n mail )\n")
    expect run_command("records small --origin org") == CommandResult {
      stdout: "www.org.\t3600\tIN\tA\t192.0.2.1\nwww.org.\t60\tIN\tMX\t10 mail.org.\n",
    }

    expect run_command("records in").stdout.lines().size == 15
  })
}

test "a zone that can't be read is reported" with scenarios {
  with_tool(() => {
    write_file("small", "\nwww 60 A 192.0.2.1\n")
    expect run_command("records small") == failure(
      1,
      "small:2: the name www is relative, but there's no $ORIGIN above it and no --origin",
    )
    expect run_command("records small --origin a..b")
      == failure(2, "the name a..b has an empty label")
    expect run_command("records missing") == failure(2, "missing: no such file or folder")
  })
}
