expect interpolate(6.0, 2, 3, 7.0) == 6.4
expect interpolate(6.0, 0, 3, 7.0) == 6.0
expect interpolate(7.0, 2, 3, 6.0) == 6.6
expect interpolate(6.0, 2, 1, 7.0) == 6.67
expect interpolate(-1.0, 1, 2, 0.0) == -0.67

// A half goes to the fainter hundredth.
expect interpolate(6.0, 1, 1, 6.01) == 6.01
expect mean([6.4, 6.45]) == 6.43
expect mean([6.0, 6.0, 6.9]) == 6.3

expect Reading.measured(6.4).text() == "6.40"
expect Reading.fainter_than(11.0).text() == "<11.00"

expect read_magnitude("6.4") == 6.4
expect read_magnitude("-1.46") == -1.46
expect read_magnitude(each("64", "64.0", "21", "6.425", "", "bright")) is none
