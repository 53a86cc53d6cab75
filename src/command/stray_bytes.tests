// Tests of logs that have NULs, byte-order marks and escape codes.
import server/scenarios { run_command }
import ../model { Step }
import ./tool { check_report, crossed, with_tool }

test "a byte-order mark isn't part of the first task's name" with scenarios {
  with_tool(() => {
    expect run_command("", input: "\u{feff}{crossed}") == run_command("log")
  })
}

test "color codes don't lose a circle, and are still quoted" with scenarios {
  check_report(
    log: """
      t take a
      t take b
      t release b
      t release a
      \u{1b}[1;32m[1.0]\u{1b}[0m u take b\u{1b}[0m
      u take a\u{1b}[m\u{1b}[K

      """,
    report: """
      1 dangerous circle, 0 protected
      6 events, 2 tasks, 2 locks, 2 arrows

      Locks, outermost first
        1: a
        2: b

      Circle 1, dangerous: a → b → a
        No one exclusive lock is known to cover every occurrence of these arrows.
        a → b, seen 1 time, first in task t
          1: t take a
          2: t take b
        b → a, seen 1 time, first in task u
          5: \u{fffd}[1;32m[1.0]\u{fffd}[0m u take b\u{fffd}[0m
          6: u take a\u{fffd}[m\u{fffd}[K

      Arrows
        a → b: line 2, held since line 1, seen 1 time
        b → a: line 6, held since line 5, seen 1 time

      """,
  )
}

test "NULs or a byte-order mark in the middle of a log don't lose a circle" with scenarios {
  check_report(
    log: """
      t take a
      t take b
      t release b
      t release a
      \u{0}\u{0}u take b
      \u{feff}u take a

      """,
    report: """
      1 dangerous circle, 0 protected
      6 events, 2 tasks, 2 locks, 2 arrows

      Locks, outermost first
        1: a
        2: b

      Circle 1, dangerous: a → b → a
        No one exclusive lock is known to cover every occurrence of these arrows.
        a → b, seen 1 time, first in task t
          1: t take a
          2: t take b
        b → a, seen 1 time, first in task u
          5: \u{fffd}\u{fffd}u take b
          6: \u{feff}u take a

      Arrows
        a → b: line 2, held since line 1, seen 1 time
        b → a: line 6, held since line 5, seen 1 time

      """,
  )
}

test "stray bytes don't spoil a comment, a blank line or a verb" with scenarios {
  check_report(
    log: """
      t take a
      \u{1b}[2m# take b
      \u{0}\u{0}\u{0}
      t \u{1b}[31mrelease\u{1b}[0m a
      t take b
      t ta\u{0}ke c

      """,
    report: """
      0 dangerous circles, 0 protected
      4 events, 1 task, 3 locks, 1 arrow

      Locks, outermost first
        1: b
        2: c
        no arrows: a

      Arrows
        b → c: line 6, held since line 5, seen 1 time

      """,
  )
}

type Stray = nul | mark | code(parameters: List<u8>, letter: u8)

fn Stray.bytes(self) -> List<u8> {
  match self {
    :nul => [0]
    :mark => copy "\u{feff}".bytes
    :code(parameters, letter) => concat([
      "\u{1b}[",
      parameters.map(pick => "0123456789;"[pick % 11]),
      [(if letter < 128 { u8('a') } else { 'A' }) + letter % 26],
    ])
  }
}

// A report without its quoted lines, which are the only ones that are indented this far.
fn unquoted_report(log: [u8]) -> List<Text> {
  result = run_command("--text --boot !", input: log)
  result.stdout.lines().filter(line => not line.starts_with("    ")).map(line => copy line)
}

test "stray bytes only change a report's quotes, wherever they stand, even inside each other" (
  seed: u64,
  steps: List<Step>,
  clumps: List<(u16, List<(u8, Stray)>)>,
) with scenarios {
  with_tool(() => {
    // This --boot text is one byte, so that nothing can break it up.
    lines = model.lines_of(model.frozen_boots(seed) + [steps], model.no_classes)
    var clean = lines.join("\r\n") + each("", "\n")
    for text in model.boot_texts { clean = clean.replace(text, "!") }
    var log = copy clean.bytes
    for (back, strays) in clumps {
      var clump = List<u8>()
      for (place, stray) in strays {
        at = Int(place) % (clump.size + 1)
        clump = concat([clump[..at], stray.bytes(), clump[at..]])
      }

      at = log.size - Int(back) % (log.size + 1)
      log = concat([log[..at], clump, log[at..]])
    }

    expect unquoted_report(log) == unquoted_report(clean)
  })
}

test "a log in UTF-16 reads like the same log in UTF-8, whichever byte comes first" with scenarios {
  with_tool(() => {
    is_big_endian = each(false, true)
    var log = List<u8>()
    for char in "\u{feff}{crossed}".chars {
      if is_big_endian { log.put_be16(u16(Int(char))) } else { log.put_le16(u16(Int(char))) }
    }

    expect unquoted_report(log) == unquoted_report(crossed)
  })
}
