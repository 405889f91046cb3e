// The commands that only read a catalog: report, members and show.

import server/scenarios { CommandResult, read_file_bytes, run_command, write_file }
import ./tool { after_tuesday, heading, with_tool }

test "report and members read what add saved" with scenarios {
  with_tool(() => {
    expect run_command("report") == CommandResult {
      exit_code: 2,
      stderr: "dumpsort: dumpsort.catalog: no such file or folder\n",
    }

    expect run_command("add monday").exit_code == 0 and run_command("add tuesday").exit_code == 0
    expect run_command("report") == CommandResult { stdout: after_tuesday }
    expect not run_command("report --top 1").stdout.contains("G1")
    expect run_command("members G2") == CommandResult { stdout: "monday/1\ntuesday/5\ntuesday/6\n" }
    expect run_command("members G4")
      == CommandResult { exit_code: 2, stderr: "dumpsort: there's no group G4\n" }
  })
}

test "--since brings back the flags that a late dump cleared, and saves nothing" with scenarios {
  with_tool(() => {
    expect run_command("add monday").exit_code == 0
    expect heading(run_command("add tuesday/4")) == "4 dumps in 3 groups, 1 new"
    expect heading(run_command("add tuesday")) == "6 dumps in 3 groups, 0 new"
    saved = read_file_bytes("dumpsort.catalog")

    expect run_command("report --since G2") == CommandResult { stdout: after_tuesday }
    expect run_command("report --since G1 --top 0").stdout
        .lines()
        .filter(line => line.contains(". G"))
      == ["1. G2  3 dumps (50.0%)  NEW", "3. G3  1 dump (16.7%)  NEW"]
    expect read_file_bytes("dumpsort.catalog") == saved
  })
}

test "--since can name the last group, and none after it" with scenarios {
  with_tool(() => {
    expect run_command("add monday").exit_code == 0
    expect run_command("report --since G2 --top 0")
      == CommandResult { stdout: "3 dumps in 2 groups, 0 new\n" }
    expect run_command("report --since G3")
      == CommandResult { exit_code: 2, stderr: "dumpsort: there's no group G3\n" }
    expect run_command("report --since G0").exit_code == 2
  })
}

test "show decodes a dump, and knows it under another name" with scenarios {
  with_tool(() => {
    write_file("copy", read_file_bytes("monday/late/3") else panic("it was written"))
    expect run_command("show copy").stdout.contains("group:     not in the catalog")
    expect run_command("add monday").exit_code == 0
    expect run_command("show copy").stdout == """
      fault:     bad read at libabort+0x3d
      group:     G1
      signature: app+0x79 < app+0x62 < app+0x6d
      modules:
        0x00009000-0x0000a000  libabort
        0x00012000-0x00013000  app
      calls:
        0x00009021  libabort+0x21
        0x00012079  app+0x79
        0x00012062  app+0x62
        0x00012062  app+0x62
        0x00012062  app+0x62
        0x0001206d  app+0x6d

      """

    expect run_command("show dumpsort.catalog")
      == CommandResult { exit_code: 2, stderr: "dumpsort: dumpsort.catalog: not a crash dump\n" }
  })
}

test "show doesn't take a mistyped catalog for an empty one" with scenarios {
  with_tool(() => {
    expect run_command("add monday").exit_code == 0
    expect run_command("show monday/1 --catalog typo.catalog")
      == CommandResult { exit_code: 2, stderr: "dumpsort: typo.catalog: no such file or folder\n" }
  })
}

test "no command answers from a catalog that was named and is missing" with scenarios {
  command = each("report", "report --since G1", "members G1", "show monday/1")
  name = each("typo.catalog", "gone/all", "dumpsort.catalog")
  with_tool(() => {
    expect run_command("{command} --catalog {name}")
      == CommandResult { exit_code: 2, stderr: "dumpsort: {name}: no such file or folder\n" }
    expect read_file_bytes(name) is none
  })
}
