// Times the layouts that take longest to abbreviate. Those of text have to leave half of a
// request's 30 s to spare. The build that the gate's scripts get is too slow for that, so README.md
// says how to run this.
import random
import /test/support/office { sign_in, start_server, stop_server }
import /test/support/requests { max_boxes, max_entries }
import /test/support/stars

const time_allowed = 15s

// What the abbreviations save decides how hard they are to rank, and how many are made.
type Shortening = by_one | by_half | to_one | at_random

fn Shortening.size_for(self, run: Int) -> Int {
  var rng = random.new(u64(run))
  match self {
    :by_one => run - 1
    :by_half => run / 2
    :to_one => 1
    :at_random => rng.between(1, run - 1)
  }
}

fn main() {
  server = start_server()
  office = sign_in()
  application = stars.enter_most_text(office)
  for place in [stars.list_in_rows(), stars.list_in_one_box()] {
    for way in Shortening.all {
      began = Clock.monotonic()
      stars.try_most_text(office, application, place, run => way.size_for(run))
      took = Clock.monotonic() - began
      if took > time_allowed { panic("abbreviating {way.name} took {took}") }
    }
  }

  stars.try_options(office, lists: max_boxes / max_entries)
  stop_server(server)
}
