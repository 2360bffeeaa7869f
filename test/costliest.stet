// Runs the built server on the forms that take the most work to abbreviate. slow/slowest.stet has
// more of them, and times them.
import ./support/office { sign_in, start_server, stop_server }
import ./support/stars

fn main() {
  server = start_server()
  office = sign_in()
  stars.try_shared_box(office)

  // These uneven savings once took a layout past its 30 s.
  application = stars.enter_most_text(office)
  stars.try_most_text(office, application, stars.list_in_rows(), run => max(1, run - 1 - run % 7))
  stars.try_options(office, lists: 2)
  stop_server(server)
}
