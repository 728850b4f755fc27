expect bytes_removed("21:40", each("21:40", "21:40 =A", "x 21:40", "211:40")) == 0
expect bytes_removed("A 22 V", each("A 2 V", "A 23 V", " 22 V")) == 1
expect bytes_removed("A 22 V", each("", "z", "a much longer text")) == 6

expect field_text_through(each("a\nb\nc", "a\r\nb\r\nc", "a\r\nb"), 2) == "a\nb"
expect field_text_through("a\r\n\r\nc", 2) == "a\n"
