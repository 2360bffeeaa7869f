// Starts and stops the built server, and calls it as the head of section, for the scripts.
import exec
import json
import settings
import web

const password = "a long password"

// Starts the server, and waits until it says that it's ready.
pub fn start_server() -> exec.Child {
  program = settings.program("PROGRAM") else panic("PROGRAM isn't set")
  options = exec.Start {
    output: :pipe,
    error: :inherit,
    env: [
      exec.Variable { name: "ADMIN_NAME", value: "head" },
      exec.Variable { name: "ADMIN_PASSWORD", value: password },
    ],
    overrides: exec.any_environment(),
  }

  :started(server) = exec.start(program, options) else panic("the server didn't start")
  if Exec.stream(server, :output)?.next() is none { panic("the server didn't start") }
  server
}

pub fn stop_server(take server: exec.Child) {
  if exec.stop(server, :term, 10s) is not :exited(0) { panic("the server didn't stop cleanly") }
}

pub type Office { api: web.Client }

// Signs in to a server that has started.
pub fn sign_in() -> Office {
  url = settings.url("URL") else panic("URL isn't set")
  var office = Office { api: web.Client { site: web.site(url) } }
  login = json.object().put("name", "head").put("password", password).finish()
  token = office.call("POST", "/login", login).at("token").text()
  office.api.auth = web.bearer_from_secret(token, url)
  office
}

fn Office.call(self, method: Str, path: Url, body: Str = "") -> json.Doc {
  began = Clock.monotonic()
  sent: web.Body = if body.is_empty() { :empty } else { :bytes("application/json", body) }
  reply = @api.request(path, web.Request { method, body: sent, max_body: 1 << 30, timeout: 60s })
  took = Clock.monotonic() - began
  if took > 50ms {
    Console.print("{method}: sent {body.size} bytes, got {reply.body.size}, in {took}")
  }

  json.parse(reply.body)
}

// Defines a field. `holds` is JSON.
pub fn Office.define(self, name: Str, holds: Str) {
  _ = @call("PUT", "/fields/{name}", json.object().put("title", "A").raw("holds", holds).finish())
}

// Returns the id of a new form.
pub fn Office.add_form(self, form: Str) -> Text { @call("POST", "/forms", form).at("id").text() }

// Returns the id of a new application. `answers` is JSON.
pub fn Office.enter(self, file_number: Str, answers: Str) -> Text {
  application = json.object().put("file_number", file_number).raw("answers", answers).finish()
  @call("POST", "/applications", application).at("id").text()
}

// Lays out an application, and counts the characters that its "pages" or its "sheets" have for
// one purpose.
pub fn Office.expect_printed(
  self,
  application: Str,
  form: Str,
  papers: Str,
  characters: Int,
  purpose: Str = "answer",
) {
  layout = @call("GET", "/applications/{application}/forms/{form}")
  var printed = 0
  for paper in layout.at(papers).items() {
    for run in paper.at("runs").items() {
      if run.at("purpose").text() == purpose { printed += run.at("text").text().char_count() }
    }
  }

  if printed != characters {
    panic("{printed} characters were printed, and not {characters}")
  }
}
