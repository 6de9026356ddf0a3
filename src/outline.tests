fn outline(text: Str) -> List<Block> { blocks(Source { name: "f", text }) }

test "indented lines belong to the heading above, and comments and blank lines are skipped" {
  expect outline("\u{feff}# top\r\none a  b\r\n\r\n  # note\r\n\tsub #\r\ntwo") == [
    Block {
      heading: Line { file: "f", number: 2, keyword: "one", words: ["a", "b"] },
      body: [Line { file: "f", number: 5, keyword: "sub", words: ["#"] }],
    },
    Block { heading: Line { file: "f", number: 6, keyword: "two", words: [] } },
  ]
}

test "a stray indented line and a control character are refused" {
  expect outline("\n  sub") fails Invalid {
    message: "f:2: this line is indented, but has no heading above it",
  }

  expect outline("one \u{1b}[m") fails Invalid {
    message: "f:1: there's a control character in this line",
  }
}

test "a line that ends with CR alone is refused, and doesn't swallow the next" {
  expect outline("system macos mac macOS\r  reserve letter Meta+Q\r") fails Invalid {
    message: "f:1: lines have to end with LF or CR LF",
  }
}
