// The built page in Chromium, as it shows on the screen. A page test can neither force the
// browser's colors nor see pixels. drive.js is the part that runs in the page.
import json

import ./built_site { origin }
import ./devtools { Tab, with_tab }
import ./pixel { Pixel, pixels_script }

const driver: Str = embed "drive.js"

pub table Colors | forced: Str | scheme: Str {
  usual          | "none"      | "light"
  forced_light   | "active"    | "light"
  forced_dark    | "active"    | "dark"
}

// In whole pixels, from the page's top left corner.
pub data Area { left: Int, top: Int, right: Int, bottom: Int }

pub type Screen { tab: Tab }

pub fn with_screen<E>(check: fn(Screen) -> List<Text> fails E) -> List<Text> {
  with_tab(tab => {
    script = json.fill(`{"source": ?}`, pixels_script + driver)
    tab.call("Page.addScriptToEvaluateOnNewDocument", script)
    check(Screen { tab })
  })
}

pub fn Screen.visit(self, address: Str) {
  @tab.call("Page.navigate", json.fill(`{"url": ?}`, "{origin}{address}"))
}

pub fn Screen.click(self, selector: Str) { @tab.evaluate("click({json.quote(selector)})") }

pub fn Screen.scroll_to(self, selector: Str) {
  @tab.evaluate(
    "document.querySelector({json.quote(selector)}).scrollIntoView(\{ block: 'center' })"
  )
}

// Lets some frames go by, each of which is one tick long.
pub fn Screen.pass(self, ticks: Int) { @tab.evaluate("pass({ticks})") }

pub fn Screen.set_device(self, colors: Colors, width: Int, height: Int) {
  @tab.call(
    "Emulation.setEmulatedMedia",
    json.fill(
      `{"features": [{"name": "forced-colors", "value": ?}, {"name": "prefers-color-scheme", "value": ?}]}`,
      colors.forced,
      colors.scheme,
    ),
  )
  @tab.call(
    "Emulation.setDeviceMetricsOverride",
    json.fill(`{"width": ?, "height": ?, "deviceScaleFactor": 1, "mobile": false}`, width, height),
  )
}

pub fn Screen.texts(self, selector: Str) -> List<Text> {
  json.decode<List<Text>>(@tab.evaluate("textsOf({json.quote(selector)})"))
}

pub fn Screen.areas(self, selector: Str) -> List<Area> {
  json.decode<List<[Int; 4]>>(@tab.evaluate("finishTransitions(), boxesOf({json.quote(selector)})"))
    .map(box => Area { left: box[0], top: box[1], right: box[2], bottom: box[3] })
}

// What the window shows in an area.
pub type Picture { area: Area, bytes: List<u8> }

pub fn Screen.picture(self, area: Area) -> Picture {
  clip = json.fill(
    `{"clip": {"x": ?, "y": ?, "width": ?, "height": ?, "scale": 1}}`,
    area.left,
    area.top,
    area.right - area.left,
    area.bottom - area.top,
  )
  shot = @tab.call("Page.captureScreenshot", clip)
  Picture {
    area,
    bytes: json.decode<List<u8>>(@tab.evaluate("decodePng({shot}.data).then(pixelsOf)")),
  }
}

pub fn Picture.at(self, x: Int, y: Int) -> Pixel {
  Pixel.from_bytes(@bytes, (y - @area.top) * (@area.right - @area.left) + x - @area.left, x, y)
}
