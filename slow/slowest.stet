// Times the layouts that take longest to abbreviate. Those of text have to leave half of a
// request's 30 s to spare. The build that the gate's scripts get is too slow for that, so README.md
// says how to run this.
import exec
import random
import /test/costliest
import /test/largest

const time_allowed = 15s

// What the abbreviations save decides how hard they are to rank, and how many are made.
type Shortening = by_one | by_half | to_one | at_random

fn Shortening.size_for(self, run: Int) -> Int {
  var rng = random.new(u64(run))
  match self {
    :by_one => run - 1
    :by_half => run / 2
    :to_one => 1
    :at_random => rng.between(1, run - 1)
  }
}

fn main() {
  server = largest.start()
  api = largest.open_office()
  largest.define(api, "stories", `{"list":"text"}`)
  application = costliest.enter_most_text(api)
  for place in [costliest.most_rows(), `{"box":{"row":1,"column":100,"width":20}}`] {
    for way in Shortening.all {
      began = Clock.monotonic()
      costliest.try_most_text(api, application, place, run => way.size_for(run))
      took = Clock.monotonic() - began
      if took > time_allowed { panic("abbreviating {way.name} took {took}") }
    }
  }

  costliest.try_options(api, 25)

  if exec.stop(server, :term, 10s) is not :exited(0) { panic("the server didn't stop cleanly") }
}
