// Follows a log as it grows, and when it's cut, edited or replaced.
//
// A line that has been read goes on counting, and is called missing if it's gone from the file.
// While none is missing, the lines count in the file's order. Otherwise they keep the order that
// they had, since one that seems to have moved may really have been sent again.

// A line `is_resent` if it's a copy of another, and came while a line was missing.
pub data Line { number: Int, text: Text, is_resent: Bool = false }

// `position` is the line's index in the file, if the missing lines were still where they stood.
// It's only used to tell which lines a new one stands between.
data Known { line: Line, position: Size }

pub type Follower {
  reader: Reader = Reader {},
  // Every line that has been read, in the order that it counts.
  known: List<Known> = [],
  missing: Set<Text> = Set(),
}

// The lines that were added. If the file changed in another way, it starts over with all of them.
pub data News { lines: List<Line>, starts_over: Bool = false }

// Where new lines count, while any is missing.
type Placement = where_they_stand | last

pub fn Follower.new() -> Follower { Follower {} }

pub fn Follower.has_had_lines(self) -> Bool { not @known.is_empty() }

pub fn Follower.has_missing_lines(self) -> Bool { not @missing.is_empty() }

// Takes all that the file now holds.
pub fn Follower.read(edit self, contents: [u8]) -> News {
  if contents.starts_with(@reader.consumed) {
    @read_growth(contents)
  } else {
    @start_over(contents, :where_they_stand)
  }
}

fn Follower.read_growth(edit self, contents: [u8]) -> News {
  was_empty = @reader.consumed.is_empty()
  var added = @reader.read_on(contents)
  if added.any(line => @missing.has(line.text)) {
    // A missing line is back. An editor may empty the file and write it again from its first line.
    // Otherwise it's taken for a scanner's retry, which is older than any new line around it.
    is_written_again = was_empty and added[0].text == @known[0].line.text
    return @start_over(contents, if is_written_again { :where_they_stand } else { :last })
  }

  @append(edit added)
  News { lines: added }
}

fn Follower.start_over(edit self, contents: [u8], placement: Placement) -> News {
  @reader = Reader {}
  var present = @reader.read_on(contents)
  missing = count_missing(@known, present)
  @missing = Set.of(missing.map((text, _) => copy text))
  if missing.is_empty() {
    @known.clear()
    @append(edit present)
  } else {
    @keep_order(with_missing(present, @known, missing), placement)
  }

  News { lines: @known.map(each => each.line), starts_over: true }
}

// Every line comes in through here, which marks those that were sent again.
fn Follower.append(edit self, edit added: List<Line>) {
  if @has_missing_lines() { mark_resent(edit added, @known) }
  @known.reserve(added.size)
  for line in added { @known.push(Known { line, position: @known.size }) }
}

fn mark_resent(edit added: List<Line>, known: [Known]) {
  if added.is_empty() { return }

  var unseen = Set.of(added.map(line => line.text))
  for each in known { _ = unseen.swap_remove(each.line.text) }
  for edit line in added { line.is_resent = not unseen.swap_remove(line.text) }
}

// The known lines keep their order, and only take their numbers and positions from `file`.
fn Follower.keep_order(edit self, take file: List<Line>, placement: Placement) {
  first_new = @known.size
  file_order = find_indexes(file, @known)
  var added = List<Line>()
  for position, line in take file {
    at = file_order[position]
    if at < first_new { @known[at].line.number = line.number } else { added.push(line) }
  }

  @append(edit added)
  for position, at in file_order { @known[at].position = position }
  if placement is :where_they_stand { place_new_lines(edit @known, first_new, file_order) }
}

// The index in `known` of each line of `file`. Copies are matched in turn, and a new line gets the
// index that it will have once it's appended.
fn find_indexes(file: [Line], known: [Known]) -> List<Size> {
  var unmatched = Map<Str, List<Size>>()
  for at, each in reverse known { unmatched.get_or_insert(each.line.text, []).push(at) }

  var indexes = List<Size>(), next_new: Size = known.size
  for line in file {
    at = unmatched.get_or_insert(line.text, []).pop() else next_new
    if at == next_new { next_new += 1 }
    indexes.push(at)
  }

  indexes
}

// Moves each line from `first_new` on to just before the old line that's below it in the file, or
// to just after the one above it if that counts later.
fn place_new_lines(edit known: List<Known>, first_new: Size, file_order: [Size]) {
  added = known.split_off(first_new)
  var ahead_of = List.filled(first_new + 1, List<Known>())
  var waiting = List<Known>(), after_above: Size = 0
  for at in file_order {
    if at >= first_new {
      waiting.push(added[at - first_new])
    } else {
      ahead_of[max(at, after_above)].append(replace(edit waiting, []))
      after_above = at + 1
    }
  }

  earlier = replace(edit known, [])
  for at, each in take earlier {
    known.extend(ahead_of[at])
    known.push(each)
  }

  known.append(ahead_of[first_new] + waiting)
}

// The file as it would be with its missing lines back where they stood. Each goes above any new
// line in its place, so that a correction has the last word.
fn with_missing(
  take present: List<Line>,
  known: [Known],
  take missing: Map<Str, Int>,
) -> List<Line> {
  var by_position = List.filled(known.size, Size(0))
  for at, each in known { by_position[each.position] = at }

  var file = List<Line>(), waiting = List<Line>()
  var unpassed = count_each(known), passed: Size = 0
  for line in take present {
    if not unpassed.has(line.text) {
      waiting.push(line)
      continue
    }

    for at in by_position[passed..] {
      former = known[at].line
      passed += 1
      _ = use_one(edit unpassed, former)
      if former.text == line.text { break }
      if use_one(edit missing, former) { file.push(former) }
    }

    file.append(replace(edit waiting, []))
    file.push(line)
  }

  for at in by_position[passed..] {
    if use_one(edit missing, known[at].line) { file.push(known[at].line) }
  }

  file + waiting
}

// How many copies of each text are missing.
fn count_missing(known: [Known], present: [Line]) -> Map<Str, Int> {
  var counts = count_each(known)
  for line in present { _ = use_one(edit counts, line) }
  counts
}

fn count_each(known: [Known]) -> Map<Str, Int> {
  var counts = Map<Str, Int>()
  for each in known { counts.increment(each.line.text) }
  counts
}

// Returns false if there's none left of this line.
fn use_one(edit counts: Map<Str, Int>, line: Line) -> Bool {
  edit count = counts.get(line.text) else return false
  count -= 1
  if count == 0 { _ = counts.swap_remove(line.text) }
  true
}

// How much of the file has been split into lines.
data Reader { consumed: List<u8> = [], line_count: Int = 0 }

// A line that hasn't ended yet is left for a later call.
fn Reader.read_on(edit self, contents: [u8]) -> List<Line> {
  unread = contents[@consumed.size..]
  last_break = unread.find_last('\n') else return []
  whole_lines = unread[..last_break + 1]
  @consumed.extend(whole_lines)

  var lines = List<Line>()
  for text in split_lines(whole_lines) {
    @line_count += 1
    if text.is_empty() { continue }
    lines.push(Line { number: @line_count, text })
  }

  lines
}

// Any line may begin with a byte-order mark, since a scanner can write one each time that it
// starts.
fn split_lines(whole_lines: [u8]) -> List<Text> {
  joined = whole_lines.strip_suffix("\n") else return []
  joined.split('\n').map(line => copy line.utf8_lossy().trim_prefix("\u{feff}").trim())
}
