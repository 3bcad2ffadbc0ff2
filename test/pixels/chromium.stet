// How the checks start Chromium.

// The words of a command that keeps its profile in `folder`.
pub fn chromium_words(folder: Path) -> List<Text> {
  var words: List<Text> = [
    "chromium",
    "--headless",
    "--disable-background-networking",
    "--user-data-dir={folder}",
  ]

  // Chromium keeps its sandbox, unless whoever runs the tests has turned that off for stet too.
  if Env.get("STET_NO_BROWSER_SANDBOX") == "1" { words.push("--no-sandbox") }
  words
}
