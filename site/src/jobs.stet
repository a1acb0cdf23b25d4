// What the crew is told to do with one bin.
import fields
import ./assumptions { Assumptions }
import ./choosing_methods { Stop }
import ./methods { Method }
import ./numbers
import ./wording

// `stop` is the bin's place in walking order, by which its location is sorted. The table would
// align a number to the right.
pub data Job {
  id: Int,
  stop: Text,
  location: Text,
  item: Text,
  stock: Text,
  method: Text,
  sole_choice: Method?,
  steps: Text,
  differs_from_stamp: Bool,
}

pub Job is fields.Fields

pub fn job_for(place: Int, stop: Stop, planned: Method, assumptions: Assumptions) -> Job {
  claim result.id == stop.sheet.id
  claim result.method == wording.verdict(stop.choices(planned))
  claim result.differs_from_stamp == (stop.choices(planned) != stop.stamp())

  // A bin that keeps its stamp is only given a single method if it beats both of the others.
  claim if not result.differs_from_stamp {
    every method: Method {
      (result.sole_choice == method)
        == every other: Method { other == method or stop.score(method) < stop.score(other) }
    }
  }

  bin = stop.sheet.bin
  choices = stop.choices(planned)

  // Tied methods may come to the very same work, which then needs saying only once.
  var instructions = List<Text>()
  for method in choices.methods() {
    steps = wording.instructions(method.work(bin, assumptions))
    if not instructions.has(steps) { instructions.push(steps) }
  }

  Job {
    id: stop.sheet.id,
    stop: place.zero_pad(9),
    location: bin.location.trim(),
    item: bin.title(),
    stock: "About {bin.quantity.with_commas()} at {numbers.price(bin.unit_value)}",
    method: wording.verdict(choices),
    sole_choice: choices.sole(),
    steps: instructions.join(" Or: "),
    differs_from_stamp: choices != stop.stamp(),
  }
}
