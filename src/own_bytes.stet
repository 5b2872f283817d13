// **The folder.** The game only writes over a save that's its own, and this says which those are.
//
// It goes by the bytes, since a backup can have the save's size, time and inode. A write that fails
// may have done none, some or all of its work. So the game remembers both what was there and what
// it meant to leave, until it has read the file again. From then on, only what it found is its own.

pub type OwnBytes {
  // What the game last read or wrote in the file. It's still remembered if the file goes missing.
  known: List<u8>? = none,
  // What a write was to leave in the file, until it's known how far that got.
  intended: List<u8>? = none,
}

// `file` is what the game started from, if there was one.
pub fn OwnBytes.new(take file: List<u8>? = none) -> OwnBytes { OwnBytes { known: file } }

pub fn OwnBytes.recognizes(self, found: [u8]) -> Bool {
  if @known is some(before) and found == before { return true }
  after = @intended else return false

  // Adding to the file may have stopped part of the way.
  found == after
    or (@known is some(before) and found.starts_with(before) and after.starts_with(found))
}

// No longer file is recognized, so there's no need to read more.
pub fn OwnBytes.max_size(self) -> Size { max(@known?.size else 0, @intended?.size else 0) }

// If the write fails, call `settle` before the next one begins.
pub fn OwnBytes.begin_write(edit self, take file: List<u8>) { @intended = file }

pub fn OwnBytes.finish_write(edit self) { @known = @intended.take() }

// Ends any doubt about a write that failed. `found` is the file that has just been read and
// recognized, or none if it's missing.
pub fn OwnBytes.settle(edit self, take found: List<u8>?) {
  if found is not none { @known = found }
  @intended = none
}
