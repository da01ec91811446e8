import ./protocol { Message }
import ./translation { Title }

fn expect_same_line(text: Translation) {
  var line = "", next: Size? = 0
  while next is some(start) {
    part = text_part(text, start)
    expect part.encoded.size <= 80 << 10
    line.add(part.encoded)
    next = part.next
  }

  expect line == Message.text(text).line()
}

test "a text's parts are small, and make up its line" (title: Title, sample: Text) {
  body = (sample.first_bytes(100) + "ä\"😀\r\n").repeat(1_000)
  expect_same_line(Translation { language: "de", title, body })
}

test "a body may end just where a part does" {
  body = each("x", "ä", "\u{1}").repeat(each(1, 12_288, 32_768, 65_535, 65_536, 65_537))
  expect_same_line(Translation { language: "de", title: "Titel", body })
}
