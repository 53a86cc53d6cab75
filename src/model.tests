// A slow model of what a log means. It's written from SPEC.md, README.md and NOTES.md alone, and
// imports nothing of the program.
import random

pub table Verb | word: Str         | is_exclusive: Bool | waits: Bool {
  lock         | "take"            | true               | true
  share        | "take-shared"     | false              | true
  try_lock     | "try-take"        | true               | false
  try_share    | "try-take-shared" | false              | false
  unlock       | "release"         | false              | false
}

pub const model_locks = 6
const model_tasks = 3

pub type ModelLength = Int where 1 <= it <= model_locks

pub data Step { task: Int, verb: Verb, lock: Int }
  where 0 <= task < model_tasks, 0 <= lock < model_locks

// An arrow's ends are the locks, and then these classes. A lock's name is its number, after the
// prefix of any class that it's in.
pub const prefixes: List<Text> = ["a", "b"]
pub const model_ends = model_locks + 2

pub type ModelEnd = Int where 0 <= it < model_ends
pub type ModelClass = Int where model_locks <= it < model_ends

// Each lock's class.
pub type Classes = [ModelClass?; model_locks]

pub const no_classes: Classes = [none; model_locks]

pub fn random_classes(seed: u64) -> Classes {
  var rng = random.new(seed), classes = no_classes
  for edit class in classes { class = ModelClass.of(model_locks - 2 + rng.below(4)) }
  classes
}

fn class_of(classes: Classes, end: Int) -> ModelClass? { try classes.get(end) }

pub fn name_of(classes: Classes, end: Int) -> Text {
  if end >= model_locks { return "{prefixes[end - model_locks]}*" }
  if classes[end] is some(class) { "{prefixes[class - model_locks]}{end}" } else { "{end}" }
}

pub fn end_named(name: Str) -> Int {
  if prefixes.find_where(prefix => name == "{prefix}*") is some(at) { return model_locks + at }
  name.last_bytes(1).to_int() else panic("a lock's name ends with its number")
}

pub fn Step.line(self, classes: Classes = no_classes) -> Text {
  "t{@task} {@verb.word} {name_of(classes, @lock)}"
}

// The position of the take by which the task holds the lock after these steps.
fn holding(steps: [Step], task: Int, lock: Int) -> Int? {
  var unreleased = List<Int>()
  for at, step in steps {
    if step.task != task or step.lock != lock { continue }
    if step.verb is :unlock { _ = unreleased.pop() } else { unreleased.push(at) }
  }

  try unreleased.first()
}

// The locks and classes that are named by --recursive.
pub type Recursive = List<ModelEnd>

fn is_excused(steps: [Step], at: Int, recursive: Recursive) -> Bool {
  step = steps[at]
  recursive.has(step.lock)
    and holding(steps[..at], step.task, step.lock) is some(since)
    and steps[since].verb.is_exclusive == step.verb.is_exclusive
}

pub data Occurrence { from: Int, to: Int, held_line: Int, line: Int, exclusive: List<Int> }

fn occurrences(steps: [Step], recursive: Recursive) -> List<Occurrence> {
  var found = List<Occurrence>()
  for at, step in steps {
    if not step.verb.waits or is_excused(steps, at, recursive) { continue }
    holds = List.filled_by(model_locks, lock => holding(steps[..at], step.task, lock))
    exclusive = List
      .filled_by(model_locks, lock => lock)
      .filter(lock => holds[lock] is some(since) and steps[since].verb.is_exclusive)
    for from, hold in holds {
      if hold is some(since) and (from == step.lock or holds[step.lock] is none) {
        found.push(Occurrence {
          from,
          to: step.lock,
          held_line: since + 1,
          line: at + 1,
          exclusive,
        })
      }
    }
  }

  found
}

// The steps of each boot. A marking line lies between each boot and the next.
pub type Boots = List<List<Step>>

pub const boot_texts: List<Text> = ["up", "reset"]
const marks: List<Text> = ["t0 take 1up", "# reset", "[0.0] starting up after a reset"]

pub fn lines_of(boots: Boots, classes: Classes) -> List<Text> {
  var lines = List<Text>()
  for at, steps in boots {
    if at > 0 { lines.push(marks[(at - 1) % marks.size]) }
    lines.append(steps.map(step => step.line(classes)))
  }

  lines
}

// Each boot's own occurrences, with the line numbers of the whole log.
fn pooled_occurrences(boots: Boots, recursive: Recursive) -> List<Occurrence> {
  var found = List<Occurrence>(), above = 0
  for steps in boots {
    for seen in occurrences(steps, recursive) {
      found.push(Occurrence { ..seen, held_line: above + seen.held_line, line: above + seen.line })
    }

    above += steps.size + 1
  }

  found
}

// Puts a class in the place of each of its locks, except between two of them. Of a take's
// occurrences of one arrow, only the one whose lock was taken first is left.
fn with_classes(all: [Occurrence], classes: Classes) -> List<Occurrence> {
  renamed = all.map(seen => {
    (outer, inner) = (classes[seen.from], classes[seen.to])
    if outer == inner { return seen }
    Occurrence { ..seen, from: outer else seen.from, to: inner else seen.to }
  })

  renamed.filter(
    seen => not renamed.any(
      other => (other.from, other.to, other.line) == (seen.from, seen.to, seen.line)
        and other.held_line < seen.held_line
    )
  )
}

// The take by which the task is known to hold the lock when step `at` is logged, and not just to be
// waiting for it.
fn won(steps: [Step], at: Int, task: Int, lock: Int) -> Step? {
  latest = steps[at]
  if latest.task == task and latest.lock == lock and latest.verb is :try_lock | :try_share {
    return latest
  }

  since = try holding(steps[..at], task, lock)
  has_gone_on = steps[since + 1..at + 1].any(step => step.task == task)
  if has_gone_on or not steps[since].verb.waits { steps[since] } else { none }
}

// Whether the step at `at` gives a reason to doubt the lock.
fn raises_doubt(steps: [Step], at: Int, lock: Int, recursive: Recursive) -> Bool {
  holders = List.filled_by(model_tasks, task => task).filter_map(task => won(steps, at, task, lock))
  if holders.size > 1 and holders.any(holder => holder.verb.is_exclusive) { return true }

  step = steps[at]
  if step.lock != lock { return false }
  was_held = holding(steps[..at], step.task, lock) is not none
  if step.verb is not :unlock { return was_held and not is_excused(steps, at, recursive) }
  not was_held and steps[..at].any(earlier => earlier.lock == lock and earlier.verb is not :unlock)
}

fn is_doubted(steps: [Step], lock: Int, recursive: Recursive) -> Bool {
  List.filled_by(steps.size, at => at).any(at => raises_doubt(steps, at, lock, recursive))
}

pub fn is_on(circle: [Int], from: Int, to: Int) -> Bool {
  circle.find(from) is some(at) and circle[(at + 1) % circle.size] == to
}

// Turns a circle so that it begins with its lowest lock.
pub fn lowest_first(circle: [Int]) -> List<Int> {
  lowest = circle.find_min_by(lock => lock) else panic("a circle has a lock")
  circle[lowest..] + circle[..lowest]
}

// Every circle that begins with `path`, whose first lock is its lowest.
fn circles_from(path: [Int], all: [Occurrence]) -> List<List<Int>> {
  var found = List<List<Int>>()
  for next in path[0]..model_ends {
    if not all.any(seen => seen.from == path[path.size - 1] and seen.to == next) { continue }
    if next == path[0] { found.push(copy path) }
    if not path.has(next) { found.append(circles_from(path + [next], all)) }
  }

  found
}

// The locks and classes that are named by --hide.
pub type Hide = List<ModelEnd>

pub data Model {
  boots: Boots,
  classes: Classes,
  hide: Hide,
  lines: List<Text>,
  occurrences: List<Occurrence>,
  circles: List<List<Int>>,
  short_circles: List<List<Int>>,
  doubted: List<Int>,
}

pub fn Model.new(
  boots: Boots,
  named: Recursive,
  max_length: Int,
  classes: Classes = no_classes,
  hide: Hide = [],
) -> Model {
  locks = List.filled_by(model_locks, lock => ModelEnd(lock))
  recursive = locks.filter(lock => named.has(lock) or named.has(classes[lock] else lock))
  all = with_classes(pooled_occurrences(boots, recursive), classes)
  circles = List.filled_by(model_ends, end => end).flat_map(end => circles_from([end], all))
  Model {
    boots,
    classes,
    hide,
    lines: lines_of(boots, classes),
    occurrences: all,
    short_circles: circles.filter(circle => circle.size <= max_length),
    circles,
    doubted: locks.filter(lock => boots.any(steps => is_doubted(steps, lock, recursive))),
  }
}

pub fn Model.is_in_class(self, end: Int) -> Bool { class_of(@classes, end) is not none }

// The box that stands for a lock or a class in the hierarchy.
pub fn Model.box_of(self, end: Int) -> Int { class_of(@classes, end) else end }

// Each arrow once, in the order that they first occurred.
pub fn Model.arrows(self) -> List<(Int, Int)> {
  Set.of(@occurrences.map(seen => (seen.from, seen.to))).into_list()
}

pub fn Model.hidden_by(self, named: Int) -> List<(Int, Int)> {
  @arrows().filter(((from, to)) => @box_of(from) == named or @box_of(to) == named)
}

pub fn Model.shown_arrows(self) -> List<(Int, Int)> {
  hidden = @hide.flat_map(named => @hidden_by(named))
  @arrows().filter(ends => not hidden.has(ends))
}

pub fn Model.shown_boxes(self) -> List<Int> {
  boxes = Set.of(@boots.join([]).map(step => @box_of(step.lock))).keys()
  boxes.filter(box => @hide.all(named => named != box)).sorted()
}

pub fn Model.occurrences_of(self, from: Int, to: Int) -> List<Occurrence> {
  @occurrences.filter(seen => seen.from == from and seen.to == to)
}

pub fn Model.unheld_releases(self) -> Int {
  var count = 0
  for steps in @boots {
    for at, step in steps {
      if step.verb is :unlock and holding(steps[..at], step.task, step.lock) is none { count += 1 }
    }
  }

  count
}

// Whether the take on this line would stop being an occurrence if --recursive named every lock.
pub fn Model.is_excusable(self, line: Int) -> Bool {
  every_lock = List.filled_by(model_locks, lock => ModelEnd(lock))
  pooled_occurrences(@boots, every_lock).all(seen => seen.line != line)
}

pub fn Model.protectors(self, circle: [Int]) -> List<Int> {
  if circle.size == 1 { return [] }
  own = @occurrences.filter(seen => is_on(circle, seen.from, seen.to))
  List
    .filled_by(model_locks, lock => lock)
    .filter(lock => not @doubted.has(lock) and own.all(seen => seen.exclusive.has(lock)))
    .filter(lock => not @is_in_class(lock) or circle.all(end => @is_in_class(end)))
}

pub fn Model.verdict(self, circle: [Int]) -> Text {
  if @protectors(circle).is_empty() { "dangerous" } else { "protected" }
}

// The worst of the circles that pass the test.
pub fn Model.worst_role(self, is_wanted: fn([Int]) -> Bool) -> Text {
  verdicts = @short_circles.filter(circle => is_wanted(circle)).map(circle => @verdict(circle))
  if verdicts.has("dangerous") { return "dangerous" }
  if verdicts.has("protected") { return "protected" }
  if @circles.any(circle => is_wanted(circle)) { "long" } else { "orderly" }
}

// Whether a chain of these arrows, which may be empty, leads from one lock to the other.
pub fn has_chain(arrows: [(Int, Int)], start: Int, goal: Int) -> Bool {
  var reached = Set.of([start])
  for _ in 0..model_locks {
    for (from, to) in arrows {
      if reached.has(from) { reached.add(to) }
    }
  }

  reached.has(goal)
}

// A log that a kernel with working locks could write. Its tasks interleave, release in any order,
// and nearly always work under lock 0, so that many circles are protected or just miss it.
pub fn working_log(seed: u64) -> List<Step> {
  var rng = random.new(seed), steps = List<Step>(), held = List<Step>()
  for _ in 0..120 {
    task = rng.below(model_tasks)
    is_inside = held.any(hold => hold.task == task and hold.lock == 0)
    lock = if is_inside or rng.below(12) == 0 { rng.below(model_locks) } else { 0 }
    verb = if rng.below(8) == 0 { Verb.all[rng.below(4)] } else { :lock }
    if held.find_where(hold => hold.task == task and hold.lock == lock) is some(at) {
      _ = held.remove(at)
      steps.push(Step { task, verb: :unlock, lock })
    } else if held.all(
      hold => hold.lock != lock or not (hold.verb.is_exclusive or verb.is_exclusive)
    ) {
      held.push(Step { task, verb, lock })
      steps.push(Step { task, verb, lock })
    }
  }

  steps
}

// A working log in which a few lines were lost, repeated, swapped or given to another task. Most of
// its locks are still trusted, so a single missed doubt changes a verdict.
pub fn damaged_log(seed: u64) -> List<Step> {
  var rng = random.new(seed), steps = working_log(seed)
  for _ in 0..1 + rng.below(3) {
    at = rng.below(steps.size - 1)
    match rng.below(4) {
      0 => _ = steps.remove(at)
      1 => steps.insert(at, steps[at])
      2 => steps.swap(at, at + 1)
      else => steps[at] = Step { ..steps[at], task: rng.below(model_tasks) }
    }
  }

  steps
}

// The same log, with each take and release of a recursive lock made twice.
pub fn reentering(steps: [Step], recursive: Recursive) -> List<Step> {
  steps.flat_map(step => List.filled(if recursive.has(step.lock) { 2 } else { 1 }, step))
}

// One to three names, which may be the same, or of no box.
pub fn random_hide(seed: u64) -> Hide {
  var rng = random.new(~seed)
  List.filled_by(1 + rng.below(3), _ => ModelEnd(rng.below(model_ends)))
}

// Two to four boots of a working kernel, each of which froze at a random step.
pub fn frozen_boots(seed: u64) -> Boots {
  var rng = random.new(seed), boots: Boots = []
  for _ in 0..2 + rng.below(3) {
    boots.push(copy working_log(u64(rng.below(1_000_000))).first_items(rng.below(50)))
  }

  boots
}
