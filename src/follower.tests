// For a file that has only grown.
fn Follower.new_lines(edit self, contents: [u8]) -> List<Line> {
  news = @read(contents)
  expect not news.starts_over
  news.lines
}

// Takes versions of a file such as "a b c", with a line for each word.
fn order_after(versions: [Text]) -> Text {
  var follower = Follower.new(), known = List<Text>()
  for version in versions {
    news = follower.read(version.words().map(word => "{word}\n").join(""))
    if news.starts_over { known.clear() }
    for line in news.lines { known.push(line.text) }
  }

  known.join(" ")
}

// Whether `whole` has all of `part`, in the same order.
fn has_in_order(whole: [Text], part: [Text]) -> Bool {
  var matched = 0
  for text in whole {
    if matched < part.size and part[matched] == text { matched += 1 }
  }

  matched == part.size
}

test "a line is read once it has ended, and only once" {
  var follower = Follower.new()
  expect follower.new_lines("a\r\n\nb") == [Line { number: 1, text: "a" }]
  expect follower.new_lines("a\r\n\nb").is_empty()
  expect follower.new_lines("a\r\n\nbc\na\n").map(line => "{line.number} {line.text}")
    == ["3 bc", "4 a"]
  expect not follower.has_missing_lines()
}

test "a byte-order mark is dropped from any line" {
  var follower = Follower.new()
  expect follower.new_lines("\u{feff}a\n\u{feff}b\n").map(line => line.text) == ["a", "b"]
}

test "a file that's rewritten starts over, with its missing lines" {
  var follower = Follower.new()
  _ = follower.read("a\nb\n")
  expect follower.read("").lines.map(line => line.text) == ["a", "b"]
    and follower.has_missing_lines()

  news = follower.read("b\nc\n")
  expect news.starts_over and follower.has_missing_lines()
  expect news.lines.map(line => "{line.number} {line.text}") == ["1 a", "1 b", "2 c"]
  expect follower.new_lines("b\nc\nd\n") == [Line { number: 3, text: "d" }]
}

test "a correction comes after the line that it replaces, and a line that's moved isn't missing" {
  (contents, order, has_missing_lines) = each(
    ("a\nB\nc\n", "abBc", true),
    ("d\n", "abcd", true),
    ("c\na\nb\n", "cab", false),
    ("a\r\nb\r\nc\r\n", "abc", false),
  )

  var follower = Follower.new()
  _ = follower.read("a\nb\nc\n")
  expect follower.read(contents).lines.map(line => line.text).join("") == order
  expect follower.has_missing_lines() == has_missing_lines
}

test "a rewrite neither drops nor repeats a line, and only moves one if none is missing" (
  versions: List<List<u8>>,
) {
  var follower = Follower.new(), known = List<Text>()
  for version in versions {
    lines = version.map(line => "{line % 6}")
    news = follower.read(lines.map(line => "{line}\n").join(""))
    before = copy known
    if news.starts_over { known.clear() }
    for line in news.lines { known.push(line.text) }
    for text in Set.of(before + lines + known) {
      expect known.count(line => line == text)
        == max(before.count(line => line == text), lines.count(line => line == text))
    }

    expect follower.has_missing_lines() == (known.size > lines.size)
    expect has_in_order(known, if follower.has_missing_lines() { before } else { lines })
  }
}

test "while lines are missing and none has moved, new ones count where they stand" (
  choices: List<(Bool, Bool)>,
) {
  var earlier = List<Text>(), current = List<Text>()
  for at, (was_there, is_there) in choices {
    if was_there { earlier.push("{at}") }
    if is_there { current.push("{at}") }
  }

  counted = order_after([earlier.join(" "), current.join(" ")]).words().map(word => copy word)
  expect has_in_order(counted, earlier) and has_in_order(counted, current)
}

test "a new line counts in its place, though others have moved or been sent again" {
  // It's put in above another line.
  expect order_after(["a b c x", "c a b", "c a N b"]) == "a N b c x"
  expect order_after(["a b c x", "b c N a"]) == "a b c x N"
  expect order_after(["a b", "", "c", "c a d", "c a N d"]) == "a b c N d"

  // It corrects one.
  expect order_after(["a b", "", "c", "c a", "C a"]) == "a b c C"
  expect order_after(["a b c", "", "a B c"]) == "a b B c"

  // It's added at the end.
  expect order_after(["a b", "", "N {each("a", "b")}"]) == "a b N"
  expect order_after(["a b x", "", "c", "c a N b"]) == "a b x c N"
}

test "a correction counts after the line that it replaces, even if that had been moved first" {
  expect order_after(["a b c x", "c a b", "C a b"]) == "a b c x C"
}

test "it doesn't matter how a file is split into writes" (writes: List<(List<u8>, Bool)>) {
  var follower = Follower.new(), contents = List<u8>(), lines = List<Line>()
  for (bytes, ends_line) in writes {
    contents.extend(bytes)
    if ends_line { contents.push('\n') }
    lines.append(follower.new_lines(contents))
  }

  var fresh = Follower.new()
  expect lines == fresh.new_lines(contents)
}
