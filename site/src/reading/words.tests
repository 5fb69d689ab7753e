fn spoken(line: Str) -> Text { split(line).map(word => word.text).join(" ") }

test spoken {
  ""                         => ""
  "  Pass\tTHRU\u{a0}now\r"  => "pass thru now"
  "do-si\u{2010}do\u{2011}o" => "do si do o"
  "“Right ’n’ left,” y'all"  => "right n left , y all"
  "a--b ---- c - - d"        => "a — b — c d"
  "forward&back"             => "forward and back"
  "1 8 9 12 4th"             => "one eight 9 12 4th"
  "3/4 or ¾"                 => "3/4 or ¾"
  "pass—thru; (star)🎻thru"  => "pass — thru . ( star ) * thru"
  "Go! Go!! \{Go]: go–go"    => "go ! go . ( go ) : go — go"
  "Heads?! ... go"           => "heads . go"
  "Épass thrué"              => "épass thrué"
}

test "each word is what's written at its bytes, and no letter or comma is lost" (line: Text) {
  var end = 0, skipped = ""
  for word in split(line) {
    expect end <= word.start < word.end
    skipped.add(line[end..word.start])
    written = line[word.start..word.end]
    if word.text is "." | "!" | ":" | "—" | "(" | ")" | "#" | "*" {
      expect written.char_count() == 1
      skipped.add(written)
    } else if written.bytes.all(byte => byte < 128) {
      expect word.text == spelled_out(written.lower_ascii().replace("&", "and"))
    }

    end = word.end
  }

  skipped.add(line[end..])
  expect not skipped.bytes.any(byte => byte is 'a'..='z' | 'A'..='Z' | '0'..='9' | ',')
}
