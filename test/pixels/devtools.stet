// Works a tab of Chromium by its DevTools protocol.
import codec
import exec
import io
import json
import net
import sockets { Sockets }

import ./built_site { file_at }
import ./chromium { chromium_words }

// Chromium speaks over two streams. `session` names the tab, once there is one.
pub type Tab { commands: net.ConnId, answers: net.ConnId, session: Text = "" }

// An answer has the id of its command, and only one command is waited for at a time.
const awaited_id = 1
const unawaited_id = 2

// Runs a check in a new browser, whose blank tab gets the built site at any address.
pub fn with_tab<E>(check: fn(Tab) -> List<Text> fails E) -> List<Text> {
  :ok(commands, its_input) = Sockets.pair() else panic("there's no stream to Chromium")
  :ok(answers, its_output) = Sockets.pair() else panic("there's no stream from Chromium")
  io.with_temp_folder(folder => {
    command = exec.any_command(chromium_words(folder) + ["--remote-debugging-pipe"])
    options = exec.Start {
      extra_fds: [its_input.id(), its_output.id()],
      input_permit: exec.any_input(),
      group: :new_group,
      parent_death_signal: :kill,
    }

    :started(browser) = exec.start(command, options) else panic("Chromium didn't start")
    problems = check(Tab { commands: commands.id(), answers: answers.id() }.open())
    _ = exec.stop(browser, :term, 5s)
    problems
  })
}

fn Tab.open(self) -> Tab {
  target = json.parse(@call("Target.createTarget", `{"url": "about:blank"}`)).at("targetId").text()
  attached = @call("Target.attachToTarget", json.fill(`{"targetId": ?, "flatten": true}`, target))
  tab = Tab { ..self, session: json.parse(attached).at("sessionId").text() }
  tab.call("Page.enable", `{}`)
  tab.call("Fetch.enable", `{}`)
  tab
}

// Sends a command, and answers the page's requests until its result comes, as JSON.
pub fn Tab.call(self, method: Str, params: Str) -> ignorable Text {
  @send(awaited_id, method, params)
  var answer: Text? = none
  loop {
    for text in @receive().split(0) {
      message = json.parse(text)
      if message.at("id").as_int() == awaited_id { answer = message.at("result").json() }
      if message.at("method").as_text() == "Fetch.requestPaused" { @fulfill(message.at("params")) }
    }

    return answer else continue
  }
}

// Runs JavaScript in the page, and returns its value as JSON, once any promise has settled.
pub fn Tab.evaluate(self, code: Str) -> ignorable Text {
  answer = @call(
    "Runtime.evaluate",
    json.fill(`{"expression": ?, "awaitPromise": true, "returnByValue": true}`, code),
  )
  outcome = json.parse(answer)
  if outcome.at("exceptionDetails").value() is not :missing {
    panic("the page couldn't run {code}")
  }

  outcome.at("result").at("value").json()
}

fn Tab.fulfill(self, paused: json.Node) {
  file = file_at(paused.at("request").at("url").text())
  response = json.fill(
    `{"requestId": ?, "responseCode": 200, "responseHeaders": [{"name": "Content-Type", "value": ?}], "body": ?}`,
    paused.at("requestId").text(),
    file.content_type,
    codec.base64(file.body),
  )
  @send(unawaited_id, "Fetch.fulfillRequest", response)
}

// Each message ends in a zero byte.
fn Tab.send(self, id: Int, method: Str, params: Str) {
  head = "\"id\": {id}, \"sessionId\": \"{@session}\", \"method\": \"{method}\""
  @commands.add(concat(["\{{head}, \"params\": {params}}", [0]]))
}

// Returns one whole message or more, without the last one's zero.
fn Tab.receive(self) -> List<u8> {
  var bytes = List<u8>()
  while bytes.last() != 0 {
    bytes.extend(@answers.next() else panic("Chromium has gone"))
  }

  bytes[..bytes.size - 1]
}
