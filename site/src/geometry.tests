expect segment_path(Line.zigzag(), 4) == "M400 50 L450 50 L450 100 M400 50 C427 50 450 73 450 100"

test "headings go clockwise from the right" {
  // Step 12 is the middle of a zigzag.
  expect [13, 17, 11, 7].map(to => heading(Line.zigzag(), 12, to)) == [0, 90, 180, 270]
}
