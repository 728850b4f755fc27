expect bytes_removed("21:40", each("21:40", "21:40 =A", "x 21:40", "211:40")) == 0
expect bytes_removed("A 22 V", each("A 2 V", "A 23 V", " 22 V")) == 1
expect bytes_removed("A 22 V", each("", "z", "a much longer text")) == 6
