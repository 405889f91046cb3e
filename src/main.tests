// The command line itself, and `sample`. The other commands' tests are in scenes/, by topic.

import server/scenarios { CommandResult, read_file_bytes, run_command }
import ./scenes/tool { with_tool }

test "sample writes dumps that can be read" with scenarios {
  with_tool(() => {
    expect run_command("sample --out d --count 2 --seed 7") == CommandResult {}
    for name in ["d/7-000000.dmp", "d/7-000001.dmp"] {
      expect read_file_bytes(name) is some(file) and not dump.decode(file).is_stack_broken
    }

    expect read_file_bytes("d/7-000002.dmp") is none
  })
}

test "a wrong command line exits with 2" with scenarios {
  with_tool(() => {
    expect run_command("").exit_code == 2
    expect run_command("add").exit_code == 2
    expect run_command("sample --out d --bugs 0").exit_code == 2
    expect run_command("--help").stdout.contains("usage")
  })
}
