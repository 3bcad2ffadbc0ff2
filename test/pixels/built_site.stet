// The files of the built site, by their addresses. No server is needed, since devtools.stet answers
// the page's requests with these.
import io
import settings

pub const origin = "http://localhost"

pub data SiteFile { content_type: Text, body: List<u8> }

// The site is one page and its scripts.
pub fn file_at(address: Str) -> SiteFile {
  site = settings.path("SITE") else panic("stet test gives a script the built site")
  (file, content_type): (Path, Str) = match address.strip_prefix("{origin}/assets/") {
    some(script) => ("{site}/assets/{script}", "text/javascript")
    none => ("{site}/index.html", "text/html")
  }

  SiteFile { content_type, body: io.read(file) }
}
