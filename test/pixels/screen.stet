// Plays the built page in Chromium and reads the screen, since a page test can neither force the
// browser's colors nor see pixels. drive.js is the part that runs in the page.
import codec
import exec
import io
import json { Json }
import settings
import web

import ./bitmap { Pixel, chromium_words }

const driver: Str = embed "drive.js"

// No server is needed, since `Screen.call` answers the page's requests.
const origin = "http://localhost"

pub table Colors | forced: Str | scheme: Str {
  usual          | "none"      | "light"
  forced_light   | "active"    | "light"
  forced_dark    | "active"    | "dark"
}

// In whole pixels, from the page's top left corner.
pub data Area { left: Int, top: Int, right: Int, bottom: Int }

pub type Screen { socket: web.Socket }

pub fn with_screen<E>(check: fn(Screen) -> List<Text> fails E) -> List<Text> {
  port = Env.get("PORT")?.to_int() else panic("stet test gives a script a port")
  url = settings.url("URL") else panic("stet test gives a script its port's address")
  io.with_temp_folder(folder => {
    words = chromium_words()
      + ["--user-data-dir={folder}", "--remote-debugging-port={port}", "about:blank"]
    :started(chromium) = exec.start(exec.any_command(words), exec.Start {
      error: :discard,
      group: :new_group,
      parent_death_signal: :kill,
    }) else panic("Chromium didn't start")

    devtools = web.Client { site: web.site(url) }
    problems = devtools.with_socket("/devtools/page/{first_tab(devtools)}", socket => {
      screen = Screen { socket }
      screen.call("Page.enable", `{}`)
      screen.call("Fetch.enable", `{}`)
      screen.call("Page.addScriptToEvaluateOnNewDocument", json.fill(`{"source": ?}`, driver))
      check(screen)
    })

    _ = exec.stop(chromium, :term, 5s)
    problems
  })
}

data Target { id: Text, kind: Text }
Target is Json { kind as "type" }

fn first_tab(devtools: web.Client) -> Text {
  for _ in 0..600 {
    targets = devtools.get_json<List<Target>>("/json/list") catch _ { [] }
    if targets.first_where(target => target.kind == "page") is some(tab) { return tab.id }
    _ = Timer.sleep(100ms)
  }

  panic("Chromium didn't open a tab")
}

// Sends a command of the DevTools protocol, and serves the site until its result comes, as JSON.
fn Screen.call(self, method: Str, params: Str) -> ignorable Text {
  @send(1, method, params)
  loop {
    :message(:text(text)) =
      @socket.receive(idle_timeout: 2m) else panic("Chromium didn't answer {method}")
    message = json.parse(text)
    if message.at("id").as_int() == 1 { return message.at("result").json() }
    if message.at("method").as_text() == "Fetch.requestPaused" { @serve(message.at("params")) }
  }
}

fn Screen.send(self, id: Int, method: Str, params: Str) {
  if not @socket.send("\{\"id\": {id}, \"method\": \"{method}\", \"params\": {params}}") {
    panic("Chromium has gone")
  }
}

fn Screen.serve(self, paused: json.Node) {
  site = settings.path("SITE") else panic("stet test gives a script the built site")
  url = paused.at("request").at("url").text()
  (file, kind): (Path, Str) = match url.strip_prefix("{origin}/assets/") {
    some(script) => ("{site}/assets/{script}", "text/javascript")
    none => ("{site}/index.html", "text/html")
  }

  @send(
    2,
    "Fetch.fulfillRequest",
    json.fill(
      `{"requestId": ?, "responseCode": 200, "responseHeaders": [{"name": "Content-Type", "value": ?}], "body": ?}`,
      paused.at("requestId").text(),
      kind,
      codec.base64(io.read(file)),
    ),
  )
}

fn Screen.evaluate(self, code: Str) -> ignorable Text {
  answer = @call(
    "Runtime.evaluate",
    json.fill(`{"expression": ?, "awaitPromise": true, "returnByValue": true}`, code),
  )
  outcome = json.parse(answer)
  if outcome.at("exceptionDetails").value() is not :missing {
    panic("the page couldn't run {code}")
  }

  outcome.at("result").at("value").json()
}

// Starts a shift. The next tick is its first.
pub fn Screen.start(self, title: Str, crowd: Int) {
  @call("Page.navigate", json.fill(`{"url": ?}`, "{origin}/?crowd={crowd}"))
  @click("Start {title}")
  @pass(1)
}

pub fn Screen.click(self, label: Str) { @click_on("[aria-label=\"{label}\"]") }

pub fn Screen.click_on(self, selector: Str) { @evaluate("click({json.quote(selector)})") }

pub fn Screen.scroll_to(self, selector: Str) {
  @evaluate("document.querySelector({json.quote(selector)}).scrollIntoView(\{ block: 'center' })")
}

pub fn Screen.pass(self, ticks: Int) { @evaluate("pass({ticks})") }

pub fn Screen.set_device(self, colors: Colors, width: Int, height: Int) {
  @call(
    "Emulation.setEmulatedMedia",
    json.fill(
      `{"features": [{"name": "forced-colors", "value": ?}, {"name": "prefers-color-scheme", "value": ?}]}`,
      colors.forced,
      colors.scheme,
    ),
  )
  @call(
    "Emulation.setDeviceMetricsOverride",
    json.fill(`{"width": ?, "height": ?, "deviceScaleFactor": 1, "mobile": false}`, width, height),
  )
}

pub fn Screen.texts(self, selector: Str) -> List<Text> {
  json.decode<List<Text>>(@evaluate("textsOf({json.quote(selector)})"))
}

pub fn Screen.areas(self, selector: Str) -> List<Area> {
  json.decode<List<[Int; 4]>>(@evaluate("finishTransitions(), boxesOf({json.quote(selector)})"))
    .map(box => Area { left: box[0], top: box[1], right: box[2], bottom: box[3] })
}

// What the window shows in an area.
pub type Picture { area: Area, bytes: List<u8> }

pub fn Screen.picture(self, area: Area) -> Picture {
  clip = json.fill(
    `{"clip": {"x": ?, "y": ?, "width": ?, "height": ?, "scale": 1}}`,
    area.left,
    area.top,
    area.right - area.left,
    area.bottom - area.top,
  )
  shot = @call("Page.captureScreenshot", clip)
  Picture { area, bytes: json.decode<List<u8>>(@evaluate("pixelsOf({shot}.data)")) }
}

pub fn Picture.at(self, x: Int, y: Int) -> Pixel {
  i = 4 * ((y - @area.top) * (@area.right - @area.left) + x - @area.left)
  Pixel { x, y, red: @bytes[i], green: @bytes[i + 1], blue: @bytes[i + 2], is_solid: true }
}
