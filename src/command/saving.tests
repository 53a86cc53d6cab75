// Tests of -o, which must never replace the log.
import server/scenarios {
  CommandResult, check_all_or_nothing, read_file, read_file_bytes, run_command, write_file,
}
import ./tool { crossed, with_tool }

test "the picture is printed or saved" with scenarios {
  with_tool(() => {
    printed = run_command("log").stdout
    expect printed.starts_with("<svg ") and printed.ends_with("</svg>\n")
    expect run_command("log -o out.svg")
      == CommandResult { stderr: "1 dangerous circle, 0 protected\n" }
    expect read_file("out.svg") == printed
    expect run_command("log -o missing/out.svg").exit_code == 3
  })
}

test "the picture never overwrites the log" with scenarios {
  with_tool(() => {
    expect run_command(each("log -o log", "log -o ./log")).exit_code == 2
    expect read_file("log") == crossed
  })
}

test "-o is refused by name if it's the log under another path" with scenarios {
  with_tool(() => {
    write_file("kernel.log", "t take a\nt take b\n")
    expect run_command("kernel.log -o ./kernel.log")
      == CommandResult { exit_code: 2, stderr: "lockpic: --out is the log (see --help)\n" }
    expect read_file("kernel.log") == "t take a\nt take b\n"
  })
}

test "-o doesn't overwrite a log that may have been piped in" with scenarios {
  with_tool(() => {
    contents = "{each("", "booting\n")}{crossed}"
    write_file("log", contents)
    expect run_command(each("-o log", "- --text -o log"), input: contents) == CommandResult {
      exit_code: 2,
      stderr: "lockpic: --out isn't an earlier result, so it may be the log that's being piped in (see --help)\n",
    }

    expect read_file("log") == contents
  })
}

test "-o doesn't overwrite a piped log that was converted, or that begins like a report"
    with scenarios {
  with_tool(() => {
    contents = each(
      crossed.replace("take", "acquire").replace("release", "unlock"),
      "# hunting a dangerous circle\n{crossed}",
    )
    write_file("log", contents)
    expect run_command("-o log", input: crossed).exit_code == 2
    expect read_file("log") == contents
  })
}

test "a piped log's result replaces no file that holds more than an earlier result" (
  contents: List<u8>,
) with scenarios {
  with_tool(() => {
    earlier = each("", run_command("log").stdout, run_command("log --text").stdout)
    kept = concat([earlier, contents, "\nlast words"])
    write_file("out", kept)
    expect run_command("-o out", input: crossed).exit_code == 2
    expect read_file_bytes("out") == kept
  })
}

test "a piped log's result replaces an empty file or an earlier result, even one that seems to quote an event"
    with scenarios {
  with_tool(() => {
    quoting = "take take release\ntake take b\ntake release release\ntake take release"
    input = each(quoting, "t take alone")
    options = each("-", "- --text")
    write_file("out", each("", run_command("log").stdout, run_command("log --text").stdout))
    for _ in 0..2 {
      expect run_command("{options} -o out", input: input).exit_code == 0
      expect read_file("out") == run_command(options, input: input).stdout
    }
  })
}

test "a named log's result replaces any other file" with scenarios {
  with_tool(() => {
    write_file("out", each("some notes\n", crossed))
    expect run_command("log -o out").exit_code == 0
    expect read_file("out") == run_command("log").stdout
  })
}

test "whatever fails, the picture is saved whole or not at all" with scenarios {
  with_tool(() => check_all_or_nothing("log -o out.svg"))
}
