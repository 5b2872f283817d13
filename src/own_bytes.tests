const files = ["", "a", "ab", "abc", "abcd", "abcde", "abx", "x", "xy"]

fn OwnBytes.recognized(self) -> List<Text> {
  found = files.filter(file => @recognizes(file)).map(file => "{file}")
  expect found.all(file => file.size <= @max_size())
  found
}

// The file was "ab" when a write began.
fn writing(file: Str) -> OwnBytes {
  var own = OwnBytes.new(copy "ab".bytes)
  own.begin_write(copy file.bytes)
  own
}

test "at first, only the file that the game started from is its own" {
  expect OwnBytes.new().recognized().is_empty()
  expect OwnBytes.new(copy "ab".bytes).recognized() == ["ab"]
}

test "after a write, only what it left is the game's own" {
  file = each("abcd", "xy")
  var own = writing(file)
  own.finish_write()
  expect own.recognized() == ["{file}"]
}

test "a write that failed may have left the old file, the new one, or part of an addition" {
  expect writing("xy").recognized() == ["ab", "xy"]
  expect writing("abcd").recognized() == ["ab", "abc", "abcd"]
}

test "once the file is read again, what a failed write was to leave is forgotten" {
  var cut_short = writing("abcd"), missing = writing("abcd")
  cut_short.settle(copy "abc".bytes)
  missing.settle(none)
  expect cut_short.recognized() == ["abc"] and missing.recognized() == ["ab"]
}
