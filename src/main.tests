// The command line and the exit codes. The command's other tests are in tests/, by subject.
import server/scenarios { run_command, start_command }
import ./tests/command { refused, with_library, with_tool }

test "a wrong command line or a missing file exits with 2" with scenarios {
  with_tool(() => {
    expect run_command("-i 1 x two") == refused(2, "x: no such file or folder")
    expect run_command("-i 1 dip x") == refused(2, "x: no such file or folder")
    result = run_command(each("dip two", "-i 0 dip two", "-i 0.0000001 dip two", "-i 1 dip"))
    expect result.exit_code == 2 and result.stdout == ""
  })
}

test "a report that can't be written exits with 3" with scenarios {
  with_tool(() => {
    process = start_command("-i 1 dip two")
    process.close_output()
    expect process.wait_for_exit(1m) == 3
  })
}

test "a library takes no interval, format or standard input" with scenarios {
  with_library(() => {
    expect run_command("--library -i 1 events two")
      == refused(2, "--interval can't be given with --library (see --help)")
    expect run_command("--library --binary events two")
      == refused(2, "--binary can't be given with --library (see --help)")
    expect run_command("--library - two")
      == refused(2, "--library needs a folder, and not - (see --help)")
    expect run_command("events two") == refused(2, "--interval is needed (see --help)")
    result = run_command(each("--library", "--library events"))
    expect result.exit_code == 2 and result.stdout == ""
  })
}

test "options that don't go together are refused in turn, before any file is read" with scenarios {
  with_tool(() => {
    expect run_command("--library --binary -i 1 - bad")
      == refused(2, "--interval can't be given with --library (see --help)")
    expect run_command("--library --binary - bad")
      == refused(2, "--binary can't be given with --library (see --help)")
    expect run_command("--library - bad")
      == refused(2, "--library needs a folder, and not - (see --help)")
    expect run_command("--binary x bad") == refused(2, "--interval is needed (see --help)")
  })
}

test "a mistake in the settings comes before a recording that can't be opened" with scenarios {
  with_tool(() => {
    expect run_command(each("-i 1 x bad", "--library x bad"))
      == refused(1, "bad: line 2: expected system or stage, but found stag")
  })
}
