fn noted(line: Str, starts_open: Bool) -> List<Text> {
  Notes(line, starts_open).spans.map(((start, end)) => Text(line[start..end]))
}

test "a note runs from its bracket to the next closing one" {
  expect noted("a [b] c [] d", false) == ["[b]", "[]"]
  expect noted("[or [star thru] partner trade]", false) == ["[or [star thru]"]
  expect noted(`a] (b) {c}`, false) == []
  expect noted(`[a) b} c] d`, false) == [`[a) b} c]`]
}

test "a note that isn't closed goes on to the next line" {
  expect Notes("a [b", false) == Notes { spans: [(2, 4)], spoken: "a   ", is_open: true }
  expect Notes("", true).is_open and Notes("b [c", true).is_open
  expect Notes("b] c", true) == Notes { spans: [(0, 2)], spoken: "   c", is_open: false }
  expect noted("a] b [c", true) == ["a]", "[c"]
}

test "the words after a note stay at their bytes, whatever letters it has" {
  expect Notes("é[’🎻]ñ", false).spoken == "é{" ".repeat(9)}ñ"
}
