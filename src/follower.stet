// Follows a log as it grows, and when it's cut, edited or replaced.

// A line `is_resent` if it's a copy of another, and came while lines were missing.
pub data Line { number: Int, text: Text, is_resent: Bool = false }

// Remembers what has been read of a growing file.
pub type Follower {
  consumed: List<u8> = [],
  line_count: Int = 0,
  // Every line so far, including those that went when the file was cut, edited or replaced.
  history: List<Line> = [],
  missing: Set<Text> = Set(),
  // While lines are missing, the history in the order that it counts, since a line that seems to
  // have moved may have been sent again.
  kept_order: List<Line> = [],
}

pub fn Follower.new() -> Follower { Follower {} }

pub fn Follower.has_had_lines(self) -> Bool { not @history.is_empty() }

pub fn Follower.has_missing_lines(self) -> Bool { not @missing.is_empty() }

// The lines that were added. If the file changed in another way, it starts over with all of them.
pub data News { lines: List<Line>, starts_over: Bool = false }

// Takes all that the file now holds.
pub fn Follower.read(edit self, contents: [u8]) -> News {
  var is_appended = false
  if contents.starts_with(@consumed) {
    was_empty = @consumed.is_empty()
    var added = @read_on(contents)
    if not added.any(line => @missing.has(line.text)) {
      @history.extend(added)
      if @has_missing_lines() {
        mark_resent(edit added, @kept_order)
        @kept_order.extend(added)
      }

      return News { lines: added }
    }

    // An editor may empty the file, and then write it again from its first line.
    is_appended = not (was_empty and added[0].text == @kept_order[0].text)
  }

  @consumed.clear()
  @line_count = 0
  current = @read_on(contents)
  missing = count_missing(@history, current)
  earlier = if @has_missing_lines() { replace(edit @kept_order, []) } else { copy @history }
  @missing = Set.of(missing.keys())
  @history = merge(@history, current, missing)
  if not @has_missing_lines() { return News { lines: @history, starts_over: true } }

  @kept_order = keep_order(earlier, @history, is_appended)
  News { lines: @kept_order, starts_over: true }
}

// Puts the new lines of `merged` among the `earlier` ones, which only change their numbers. A new
// line goes just before the one below it, unless that would be before the one above it.
fn keep_order(take earlier: List<Line>, merged: [Line], is_appended: Bool) -> List<Line> {
  var unmatched = Map<Text, List<Size>>()
  for at, line in reverse earlier { unmatched.get_or_insert(line.text, []).push(at) }

  var added = List<Line>(), places = List<Size>(), after_above: Size = 0
  for line in merged {
    at = unmatched.get_or_insert(line.text, []).pop() else {
      added.push(line)
      continue
    }

    earlier[at].number = line.number
    if not is_appended { places.grow_to(added.size, max(at, after_above)) }
    after_above = at + 1
  }

  places.grow_to(added.size, earlier.size)
  mark_resent(edit added, earlier)

  var placed = List<(Size, Line)>()
  for at, line in take added { placed.push((places[at], line)) }
  for at, line in take earlier { placed.push((at, line)) }
  placed.sort_by_int(((place, _)) => place)
  placed.map(((_, line)) => line)
}

fn mark_resent(edit added: List<Line>, earlier: [Line]) {
  if added.is_empty() { return }

  var unseen = Set.of(added.map(line => line.text))
  for line in earlier { _ = unseen.swap_remove(line.text) }
  for edit line in added { line.is_resent = not unseen.swap_remove(line.text) }
}

fn count_each(lines: [Line]) -> Map<Text, Int> {
  var counts = Map<Text, Int>()
  for line in lines { counts.increment(line.text) }
  counts
}

fn count_missing(earlier: [Line], current: [Line]) -> Map<Text, Int> {
  var counts = count_each(earlier)
  for line in current { _ = use_one(edit counts, line) }
  counts
}

// Returns false if there's none left of this line.
fn use_one(edit counts: Map<Text, Int>, line: Line) -> Bool {
  edit count = counts.get(line.text) else return false
  count -= 1
  if count == 0 { _ = counts.swap_remove(line.text) }
  true
}

// Puts the missing lines back among the current ones. Each goes before any new line in its place,
// so that a correction has the last word.
fn merge(earlier: [Line], current: [Line], take missing: Map<Text, Int>) -> List<Line> {
  var merged = List<Line>(), waiting = List<Line>()
  var unpassed = count_each(earlier), passed: Size = 0
  for line in current {
    waiting.push(line)
    if not unpassed.has(line.text) { continue }

    for former in earlier[passed..] {
      passed += 1
      _ = use_one(edit unpassed, former)
      if former.text == line.text { break }
      if use_one(edit missing, former) { merged.push(former) }
    }

    merged.append(replace(edit waiting, []))
  }

  for former in earlier[passed..] {
    if use_one(edit missing, former) { merged.push(former) }
  }

  merged + waiting
}

// A line that hasn't ended yet is left for a later call.
fn Follower.read_on(edit self, contents: [u8]) -> List<Line> {
  unread = contents[@consumed.size..]
  last_break = unread.find_last('\n') else return []
  whole_lines = unread[..last_break + 1]
  @consumed.extend(whole_lines)

  var lines = List<Line>()
  for text in split_lines(whole_lines) {
    @line_count += 1
    if text.is_empty() { continue }
    lines.push(Line { number: @line_count, text })
  }

  lines
}

// Any line may begin with a byte-order mark, since a scanner can write one each time that it
// starts.
fn split_lines(whole_lines: [u8]) -> List<Text> {
  joined = whole_lines.strip_suffix("\n") else return []
  joined.split('\n').map(line => copy line.utf8_lossy().trim_prefix("\u{feff}").trim())
}
