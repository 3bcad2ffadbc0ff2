// Plays the built page in Chromium and reads the screen, since a page test can neither force the
// browser's colors nor see pixels. drive.js is the part that runs in the page.
import codec
import exec
import io
import json { Json }
import net
import settings
import sockets { Sockets }

import ./chromium { chromium_words }
import ./pixel { Pixel, pixels_script }

const driver: Str = embed "drive.js"

// No server is needed, since `Screen.call` answers the page's requests.
const origin = "http://localhost"

pub table Colors | forced: Str | scheme: Str {
  usual          | "none"      | "light"
  forced_light   | "active"    | "light"
  forced_dark    | "active"    | "dark"
}

// In whole pixels, from the page's top left corner.
pub data Area { left: Int, top: Int, right: Int, bottom: Int }

// Chromium speaks its DevTools protocol over two streams. `session` names the tab, once there is
// one.
pub type Screen { commands: net.ConnId, answers: net.ConnId, session: Text = "" }

pub fn with_screen<E>(check: fn(Screen) -> List<Text> fails E) -> List<Text> {
  :ok(commands, its_input) = Sockets.pair() else panic("there's no stream to Chromium")
  :ok(answers, its_output) = Sockets.pair() else panic("there's no stream from Chromium")
  io.with_temp_folder(folder => {
    words = chromium_words(folder) + ["--remote-debugging-pipe"]
    options = exec.Start {
      extra_fds: [its_input.id(), its_output.id()],
      input_permit: exec.any_input(),
      group: :new_group,
      parent_death_signal: :kill,
    }

    :started(chromium) =
      exec.start(exec.any_command(words), options) else panic("Chromium didn't start")
    problems = check(Screen { commands: commands.id(), answers: answers.id() }.open_tab())
    _ = exec.stop(chromium, :term, 5s)
    problems
  })
}

fn Screen.open_tab(self) -> Screen {
  target = @call("Target.createTarget", `{"url": "about:blank"}`)
  attached = @call(
    "Target.attachToTarget",
    json.fill(`{"targetId": ?, "flatten": true}`, json.parse(target).at("targetId").text()),
  )
  tab = Screen { ..self, session: json.parse(attached).at("sessionId").text() }
  tab.call("Page.enable", `{}`)
  tab.call("Fetch.enable", `{}`)
  tab.call(
    "Page.addScriptToEvaluateOnNewDocument",
    json.fill(`{"source": ?}`, pixels_script + driver),
  )
  tab
}

// Sends a command, and serves the site until its result comes, as JSON.
fn Screen.call(self, method: Str, params: Str) -> ignorable Text {
  @send(1, method, params)
  var answer: Text? = none
  loop {
    for text in @receive().split(0) {
      message = json.parse(text)
      if message.at("id").as_int() == 1 { answer = message.at("result").json() }
      if message.at("method").as_text() == "Fetch.requestPaused" { @serve(message.at("params")) }
    }

    return answer else continue
  }
}

// Each message ends in a zero byte.
fn Screen.send(self, id: Int, method: Str, params: Str) {
  head = "\"id\": {id}, \"sessionId\": \"{@session}\", \"method\": \"{method}\""
  @commands.add(concat(["\{{head}, \"params\": {params}}", [0]]))
}

// Returns one whole message or more, without the last one's zero.
fn Screen.receive(self) -> List<u8> {
  var bytes = List<u8>()
  while bytes.last() != 0 {
    bytes.extend(@answers.next() else panic("Chromium has gone"))
  }

  bytes[..bytes.size - 1]
}

fn Screen.serve(self, paused: json.Node) {
  site = settings.path("SITE") else panic("stet test gives a script the built site")
  url = paused.at("request").at("url").text()
  (file, kind): (Path, Str) = match url.strip_prefix("{origin}/assets/") {
    some(script) => ("{site}/assets/{script}", "text/javascript")
    none => ("{site}/index.html", "text/html")
  }

  @send(
    2,
    "Fetch.fulfillRequest",
    json.fill(
      `{"requestId": ?, "responseCode": 200, "responseHeaders": [{"name": "Content-Type", "value": ?}], "body": ?}`,
      paused.at("requestId").text(),
      kind,
      codec.base64(io.read(file)),
    ),
  )
}

fn Screen.evaluate(self, code: Str) -> ignorable Text {
  answer = @call(
    "Runtime.evaluate",
    json.fill(`{"expression": ?, "awaitPromise": true, "returnByValue": true}`, code),
  )
  outcome = json.parse(answer)
  if outcome.at("exceptionDetails").value() is not :missing {
    panic("the page couldn't run {code}")
  }

  outcome.at("result").at("value").json()
}

// Starts a shift. The next tick is its first.
pub fn Screen.start(self, title: Str, crowd: Int) {
  @call("Page.navigate", json.fill(`{"url": ?}`, "{origin}/?crowd={crowd}"))
  @click("Start {title}")
  @pass(1)
}

pub fn Screen.click(self, label: Str) { @click_on("[aria-label=\"{label}\"]") }

pub fn Screen.click_on(self, selector: Str) { @evaluate("click({json.quote(selector)})") }

pub fn Screen.scroll_to(self, selector: Str) {
  @evaluate("document.querySelector({json.quote(selector)}).scrollIntoView(\{ block: 'center' })")
}

pub fn Screen.pass(self, ticks: Int) { @evaluate("pass({ticks})") }

pub fn Screen.set_device(self, colors: Colors, width: Int, height: Int) {
  @call(
    "Emulation.setEmulatedMedia",
    json.fill(
      `{"features": [{"name": "forced-colors", "value": ?}, {"name": "prefers-color-scheme", "value": ?}]}`,
      colors.forced,
      colors.scheme,
    ),
  )
  @call(
    "Emulation.setDeviceMetricsOverride",
    json.fill(`{"width": ?, "height": ?, "deviceScaleFactor": 1, "mobile": false}`, width, height),
  )
}

pub fn Screen.texts(self, selector: Str) -> List<Text> {
  json.decode<List<Text>>(@evaluate("textsOf({json.quote(selector)})"))
}

pub fn Screen.areas(self, selector: Str) -> List<Area> {
  json.decode<List<[Int; 4]>>(@evaluate("finishTransitions(), boxesOf({json.quote(selector)})"))
    .map(box => Area { left: box[0], top: box[1], right: box[2], bottom: box[3] })
}

// What the window shows in an area.
pub type Picture { area: Area, bytes: List<u8> }

pub fn Screen.picture(self, area: Area) -> Picture {
  clip = json.fill(
    `{"clip": {"x": ?, "y": ?, "width": ?, "height": ?, "scale": 1}}`,
    area.left,
    area.top,
    area.right - area.left,
    area.bottom - area.top,
  )
  shot = @call("Page.captureScreenshot", clip)
  Picture { area, bytes: json.decode<List<u8>>(@evaluate("decodePng({shot}.data).then(pixelsOf)")) }
}

pub fn Picture.at(self, x: Int, y: Int) -> Pixel {
  Pixel.from_bytes(@bytes, (y - @area.top) * (@area.right - @area.left) + x - @area.left, x, y)
}
