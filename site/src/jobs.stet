// What the crew is told to do with one bin.
import fields
import ./board { Board, Sheet }
import ./methods { Method }
import ./numbers
import ./wording

// `stop` is the bin's place in walking order, by which its location is sorted.
pub data Job { id: Int, stop: Int, location: Text, item: Text, stock: Text, method: Text, sole_winner: Method?, steps: Text }
pub Job is fields.Fields

pub fn job_for(stop: Int, sheet: Sheet, clipboard: Board) -> Job {
  spec contest = clipboard.contest(sheet.bin)
  spec value = sheet.bin.unit_value

  claim result.method == wording.verdict(contest.winners(value))

  // The crew is only given a single method if it beats both of the others.
  claim every method: Method {
    (result.sole_winner == method) == every other: Method {
      other == method or contest.score(method, value) < contest.score(other, value)
    }
  }

  bin = sheet.bin
  winners = clipboard.contest(bin).winners(bin.unit_value)

  // Tied methods may come to the very same work, which then needs saying only once.
  var choices = List<Text>()
  for method in winners.methods() {
    steps = wording.instructions(method.work(bin, clipboard.assumptions))
    if not choices.has(steps) { choices.push(steps) }
  }

  Job {
    id: sheet.id,
    stop,
    location: bin.location.trim(),
    item: bin.title(),
    stock: "About {bin.quantity.with_commas()} at {numbers.price(bin.unit_value)}",
    method: wording.verdict(winners),
    sole_winner: winners.sole(),
    steps: choices.join(" Or: "),
  }
}
