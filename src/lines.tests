fn lines_of(text: Str) -> Text { split_lines(text).map(line => line.utf8_lossy()).join("|") }

test lines_of {
  ""             => ""
  "a\nb\r\nc\rd" => "a|b|c|d"
  "a\r"          => "a|"
  "a\r\r\n"      => "a||"
  "a\n\rb"       => "a||b"
}
