test "a reader gets every line that it missed, or else is told that some are gone" {
  var feed = Feed()
  expect feed.since(0) == ""
  for number in 1..=max_lines + 2 { feed.add(["{number}\n"]) }

  expect feed.since(feed.latest()) == ""
  expect feed.since(max_lines) == "4097\n4098\n"
  expect feed.since(2) is some(text) and text.starts_with("3\n") and text.count("\n") == max_lines
  expect feed.since(1) is none
}
