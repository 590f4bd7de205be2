// What the page says about the door, and what it suggests doing next.
import ./door { Shims }
import ./fitting { Fitting }
import ./leaks { Listener }
import ./rim { Edge }

// You can feel which edges bind without chalk, but not where or by how much.
pub fn verdict(work: Fitting) -> Text {
  if work.stage == :on_bench { return "With no door, it's full blast." }
  if work.leaks().is_sealed() { return "It shuts, and it's sealed all the way around." }
  if work.is_shut() { return "It shuts, but music still gets out." }
  edges = Edge.all.filter(edge => binds_on(work, edge))
  if edges.size == Edge.all.size { return "It won't shut. It binds on all four edges." }
  "It won't shut. It binds on the {listed(edges.map(edge => "{edge.label}"))}."
}

fn binds_on(work: Fitting, edge: Edge) -> Bool {
  rim.spots[edge.first..edge.last + 1].any(spot => work.door.excess(work.frame, spot) > 0)
}

fn listed(words: [Text]) -> Text {
  if words.size < 2 { return words.join("") }
  "{words[..words.size - 1].join(", ")} and {words[words.size - 1]}"
}

// Says where the player is listening, and what is there.
pub fn reading(work: Fitting, listener: Listener) -> Text {
  :ear(spot) = listener else return "Heard from the hallway"
  gap = work.leaks().gaps[spot]
  found = match (gap > 0, work.felt.covers(spot)) {
    (true, true) => "{gap} mm past the felt"
    (true, false) => "{gap} mm gap"
    (false, true) => "sealed with felt"
    (false, false) => "no gap"
  }

  "At your ear: {found}"
}

pub table Tip  | words: Str {
  shim         | "Shim before you cut. Run your ear around the rim, and tilt the door to close what gaps you can."
  chalk        | "When you like the tilt, chalk the frame to see where the door binds."
  chalk_again  | "Chalk it to see what's left, or save the chalk and trust your eye."
  take_down    | "Take it to the bench, and plane off the chalk lines."
  out_of_chalk | "You're out of chalk. Plane your best guess on those edges, and try again."
  unmarked     | "There's no chalk on the door, so any cut is a guess. Chalk it in the frame first."
  plane_blind  | "Drag along an edge to take one shaving. With no chalk left, go lightly."
  plane        | "Drag along an edge to take one shaving. Each shaving takes one chalk line with it."
  try_it       | "The lines are gone. Try the door, or risk another shaving where there's a question mark."
  felt         | "Find each leak with your ear, and click there to lay felt. Click felt to peel it off."
  out_of_felt  | "That's all your felt. Click a strip to move it to a louder leak, or call it done."
  sign_off     | "Nothing gets through but a thump in the floor. Call it done."
  admire       | "This one is signed off. You can still put your ear to it."
}

pub fn tip(work: Fitting) -> Tip {
  if work.stage == :signed_off { return :admire }
  if work.stage == :on_bench { return bench_tip(work) }
  if work.leaks().is_sealed() { return :sign_off }
  if work.is_shut() {
    return if work.felt.spare() > 0 { :felt } else { :out_of_felt }
  }

  is_uncut = work.door.cuts.all(cut => cut == 0)
  if is_uncut and work.door.shims == Shims {} and work.chalk is none { return :shim }
  if has_lines(work) { return :take_down }
  if work.chalk_left == 0 { return :out_of_chalk }
  if is_uncut { :chalk } else { :chalk_again }
}

fn bench_tip(work: Fitting) -> Tip {
  if has_lines(work) { return :plane }
  if work.chalk is not none { return :try_it }
  if work.chalk_left > 0 { :unmarked } else { :plane_blind }
}

fn has_lines(work: Fitting) -> Bool {
  work.chalk is some(chalk) and rim.spots.any(spot => chalk.lines_left(work.door, spot) > 0)
}
