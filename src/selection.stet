// Chooses the arrows that the hierarchy draws, and says why it leaves the others out.
import ./arrows { Ends }
import ./study { Study }
import ./wording { counted }

pub const max_arrows = 10_000    // This many take a few seconds to lay out, and add about 4 MB.
const max_ranks_passed = 20_000  // Arrows that pass this many ranks add about 3 MB.

pub type ArrowCount = Int where 0 <= it <= max_arrows

// How many arrows the hierarchy may have, and how many ranks they may pass in all. An arrow has
// slots in each rank that it passes, so thousands of tangled locks would need millions.
//
// The command always gives these defaults. Tests give less, so that a small log can fill it.
pub data Room { max_count: ArrowCount = max_arrows, max_passed: Size = max_ranks_passed }

// Why some arrows didn't fit. If there were too many, others may have been too long as well.
type Crowding = too_long | too_many

// Each arrow that isn't hidden is either drawn, or counted under one reason for leaving it out.
pub type Selection {
  pub readonly drawn: List<Ends> = [],
  inside_class: Int = 0,  // A class is one box, so there's nowhere to draw these.
  implied: Int = 0,       // These point down, and a chain of others implies them.
  closing: Int = 0,       // These close a short circle that isn't enlarged.
  crowded_out: Int = 0,   // These were wanted, but didn't fit.
  crowding: Crowding? = none,
}

pub fn Selection.new(study: Study, room: Room) -> Selection {
  claim result.drawn.size <= room.max_count

  wanted = wanted_arrows(study)
  (drawn, crowding) = fit(study, wanted.keys(), room)
  var selection = Selection { crowded_out: wanted.size - drawn.size, drawn, crowding }
  for ends in study.shown_arrows() {
    if wanted.has(ends) { continue }
    if study.trace.locks.is_inside(ends) {
      selection.inside_class += 1
    } else if study.ranking.points_down(ends) {
      selection.implied += 1
    } else {
      selection.closing += 1
    }
  }

  selection
}

// The arrows that make up the hierarchy, those of the enlarged circles, and those that close a
// circle that was too long to search. None is inside a class, or hidden.
fn wanted_arrows(study: Study) -> Set<Ends> {
  var wanted = Set<Ends>()
  for outer in 0..study.trace.locks.node_count() {
    for inner in study.ranking.directly_inside(outer) { wanted.add((outer, inner)) }
  }

  for circle in study.findings.worst { wanted.extend(circle.arrows) }
  for ends, role in study.findings.roles {
    if role is :long and not study.ranking.points_down(ends) { wanted.add(ends) }
  }

  wanted.retain(ends => not study.trace.locks.is_inside(ends) and not study.hidden.has_arrow(ends))
  wanted
}

// Gives the room first to the arrows of the enlarged circles, and then to the shortest. Those that
// get some stay in their order.
fn fit(study: Study, arrows: [Ends], room: Room) -> (List<Ends>, Crowding?) {
  claim result.0.size <= room.max_count

  enlarged = Set.of(study.findings.worst.flat_map(circle => copy circle.arrows))
  by_priority = List
    .filled_by(arrows.size, at => at)
    .sorted_by(at => (not enlarged.has(arrows[at]), study.ranking.ranks_passed(arrows[at])))
  var kept = List<Int>(), spare = room.max_passed, crowding: Crowding? = none
  for at in by_priority {
    passed = study.ranking.ranks_passed(arrows[at])
    if passed > spare {
      crowding = :too_long
    } else if kept.size == room.max_count {
      crowding = :too_many
      break
    } else {
      spare -= passed
      kept.push(at)
    }
  }

  (kept.sorted().map(at => arrows[at]), crowding)
}

// Counts the missing arrows that aren't inside a class, if there are any, and gives the reason.
fn Selection.missing_between_boxes(self) -> Text? {
  // A chain that implies an arrow may have lost one of its own, so crowding is blamed for them all.
  if @crowding is some(crowding) {
    reason = match crowding {
      :too_long => "no room for all of the long ones"
      :too_many => "only room for {@drawn.size.with_commas()}"
    }

    return "{counted(@crowded_out + @implied + @closing, "arrow")}, since there's {reason}"
  }

  if @implied + @closing == 0 { return none }
  implied = "{counted(@implied, "arrow")} implied by a chain above"
  if @closing == 0 { return implied }
  "{implied}, and {@closing.with_commas()} on circles that aren't enlarged"
}

// The sentence that goes under the hierarchy, if any arrow is left out.
pub fn Selection.omissions(self) -> Text? {
  var parts = List<Text>()
  if @missing_between_boxes() is some(part) { parts.push(part) }
  if @inside_class > 0 {
    parts.push("{counted(@inside_class, "arrow")} inside a class")
  }

  if parts.is_empty() { return none }

  advice = if @crowding == :too_many { " Use --class to group similar locks." } else { "" }
  "Not drawn: {parts.join("; ")}. --text lists every arrow.{advice}"
}
