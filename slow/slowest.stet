// Lays out the form that takes longest to abbreviate, which has to be done within a request's 30 s.
// The build that the gate's scripts get is too slow for that, so README.md says how to run this.
import exec
import /test/largest { create, enter, expect_printed, most_items, story }

// Each sign is a word, and every run of them has an abbreviation that's as long as it can be. So
// there's a phrase of every length at every position, which no form and answer can exceed.
fn main() {
  server = largest.start()
  api = largest.open_office()
  abbreviations =
    List.filled_by(59, i => "\"{"*".repeat(i + 2)}\":\"{"B".repeat(i + 1)}\"").join(",")
  form = `{"code":"L","title":"L","letters":"B*0123456789",`
    + "\"abbreviations\":\{{abbreviations}},"
    + "\"pages\":[\{\"rows\":300,\"columns\":300,\"items\":{most_items()}}]}"
  application = enter(api, "6", "\"{story}\":\"{"*".repeat(2_000)}\"")
  expect_printed(api, application, create(api, "/forms", form), "sheets", 500 * 2_000)

  if exec.stop(server, :term, 10s) is not :exited(0) { panic("the server didn't stop cleanly") }
}
