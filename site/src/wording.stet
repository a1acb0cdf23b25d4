// The sheet's sentences.
import ./bands { Band }
import ./bin { Bin, UnitValue }
import ./estimates { Estimate, Tenths }
import ./methods { Work }
import ./numbers
import ./plan { Fit }
import ./scores { Weights, Winners }

// Tells the crew what to do, leaving out any step that has nothing in it.
pub fn instructions(work: Work) -> Text {
  var steps = List<Text>()
  if work.packs_tallied > 0 {
    steps.push("Tally {work.packs_tallied.with_noun("sealed pack")}.")
  }

  if work.packs_opened > 0 { steps.push("Open {work.packs_opened.with_noun("pack")}.") }
  if work.pieces_counted > 0 {
    steps.push("Count {work.pieces_counted.with_noun("piece")} by hand.")
  }

  if work.pieces_weighed > 0 {
    steps.push("Weigh the rest in {work.scale_loads.with_noun("load")}.")
  }

  steps.join(" ")
}

pub fn verdict(winners: Winners) -> Text {
  titles = winners.methods().map(method => method.title).join(" or ")
  if winners.is_tie() { "Tie: {titles.lower_ascii()}" } else { titles }
}

pub fn short_verdict(winners: Winners) -> Text {
  titles = winners.methods().map(method => method.short_title).join(" / ")
  if winners.is_tie() { "Tie: {titles}" } else { titles }
}

pub fn mark(band: Band) -> Text {
  price = numbers.price(band.from)
  if band.is_tie_at_one_value() { return "Tie at {price}" }
  if band.winners.is_tie() {
    "Tie from {price}"
  } else {
    "{short_verdict(band.winners)} from {price}"
  }
}

// Labels a power of ten.
pub fn tick(value: UnitValue) -> Text {
  if value < 0.01 { return "0.1¢" }
  if value < 1 { "{value.units / 10}¢" } else { "${(value.units / 1000).with_commas()}" }
}

pub fn similar_bins(bin: Bin) -> Text {
  packing = if bin.sealed_packs() == 0 {
    ", all loose"
  } else {
    " in packs of {bin.pack_size.with_commas()}, with {bin.sealed_percent}% still sealed"
  }

  "For any bin of about {bin.quantity.with_noun("piece")}{packing}, go by the unit value."
}

pub fn cost(estimate: Estimate) -> Text {
  (minutes, pieces) = (numbers.minutes(estimate.minutes), numbers.pieces(estimate.pieces_at_risk))
  "{minutes} min, about {pieces} pieces off"
}

// Puts the weights in money, where it's easier to tell whether they're sensible.
pub fn exchange_rate(weights: Weights) -> Text {
  if weights.money == 0 { return "With money ignored, the unit value doesn't matter." }

  hour = F64(weights.minutes * 60) / F64(weights.money)
  pack = F64(weights.packs) / F64(weights.money)
  "These weights value an hour's work at ${hour.to_fixed(2)}, and an opened pack at ${pack.to_fixed(2)}."
}

pub fn duration(minutes: Tenths) -> Text {
  "{(minutes.units / 600).with_commas()} h {numbers.minutes(minutes % 60)} min"
}

pub fn margin(fit: Fit) -> Text {
  "{numbers.minutes(fit.spare.abs())} minutes {if fit.spare < 0 { "short" } else { "to spare" }}"
}

pub fn changes(fit: Fit) -> Text {
  if fit.rows_changed == 0 { return "Every bin keeps its stamp." }

  rows = fit.rows_changed.with_noun("row differs from its stamp", "rows differ from their stamps")
  extra = fit.extra_money
  (size, direction) = if extra < 0 { (-extra, "less") } else { (extra, "more") }
  "{rows}, with ${numbers.two_decimals(size)} {direction} at risk than with no limit."
}
