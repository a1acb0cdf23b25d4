// The sheet's sentences.
import ./methods { Work }
import ./scores { Winners }

// Tells the crew what to do, leaving out any step that has nothing in it.
pub fn instructions(work: Work) -> Text {
  var steps = List<Text>()
  if work.packs_tallied > 0 {
    steps.push("Tally {work.packs_tallied.with_noun("sealed pack")}.")
  }

  if work.packs_opened > 0 { steps.push("Open {work.packs_opened.with_noun("pack")}.") }
  if work.pieces_counted > 0 {
    steps.push("Count {work.pieces_counted.with_noun("piece")} by hand.")
  }

  if work.pieces_weighed > 0 {
    steps.push("Weigh the rest in {work.scale_loads.with_noun("load")}.")
  }

  steps.join(" ")
}

pub fn verdict(winners: Winners) -> Text {
  titles = winners.methods().map(method => method.title).join(" or ")
  if winners.is_tie() { "Tie: {titles.lower_ascii()}" } else { titles }
}
