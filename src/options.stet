// The command line. The comments on Options are its --help.
//
// A --boot text is copied from a banner, such as "--- reset ---", so it's an AnyText, which may
// start with a dash. The other options refuse that, so that a forgotten value is noticed. Apart
// from that, the three options that can't be empty are refused alike, by the clause on Options.
import cli
import system
import ./cycles { Length }

// Draws the order in which a kernel's tasks take their locks, and the circles in that order.
pub data Options {
  log: cli.FileOrDash?,     // lines of `TASK take|release LOCK` (default: standard input)
  out: cli.File?,           // save to FILE (default: standard output)
  text: Bool,               // write a text report, and not an SVG picture
  max_length: Length = 4,   // look for circles of up to N locks
  enlarge: Size = 100,      // show the log lines of the worst N circles
  recursive: List<Text>,    // a lock or class that its holder may take again
  boot: List<cli.AnyText>,  // a line that contains TEXT marks a new boot
  class: List<Text>,        // group the locks that start with PREFIX into the class PREFIX*
  hide: List<Text>,         // leave out a lock or class and its arrows, but not its circles
}
  where class.all(given => class_prefix(given) != ""), "--class: can't be empty",
    hide.all(name => name != ""), "--hide: can't be empty",
    boot.all(given => given.text() != ""), "--boot can't be empty"

pub Options is cli.Cli {
  log as "LOG",
  out as "-o --out FILE",
  recursive as "--recursive LOCK",
  boot as "--boot TEXT",
  class as "--class PREFIX",
  hide as "--hide NAME"
}

// A class may be given by its name, which is its prefix and a star.
fn class_prefix(given: Str) -> Str { given.trim_suffix("*") }

// The options that are compared with the log, as the bytes that were typed. They needn't be UTF-8.
pub data Patterns {
  recursive: List<List<u8>>,
  boot_texts: List<List<u8>>,
  prefixes: List<List<u8>>,
  hide: List<List<u8>>,
}

pub fn Options.patterns(self) -> Patterns {
  Patterns {
    recursive: @recursive.map(name => system.raw_name_bytes(name)),
    boot_texts: @boot.map(given => system.raw_name_bytes(given.text())),
    prefixes: @class.map(given => system.raw_name_bytes(class_prefix(given))),
    hide: @hide.map(name => system.raw_name_bytes(name)),
  }
}
