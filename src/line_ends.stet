// People's editors end a line with LF, CR LF or CR, but `lines` only knows the first two.

pub fn as_line_feeds(text: Str) -> Text {
  claim not result.bytes.has('\r')
  claim if not text.bytes.has('\r') { result == text }

  text.replace("\r\n", "\n").replace("\r", "\n")
}

expect as_line_feeds("a\r\nb\rc\n\r") == "a\nb\nc\n\n"
