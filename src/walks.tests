import ./playthrough { Command }

// Falls at the table, the last of which ends at 07:00.
pub const oversleep = "q ".repeat(31) + "q"

// This doesn't ask the game what a key does.
pub fn commands_for(keys: Str) -> List<Command> { keys.char_list().map(key => command_for(key)) }

table command_for(key: Char) -> Command {
  'q'  => :leg(:north_west)
  'w'  => :leg(:north_east)
  'a'  => :leg(:south_west)
  's'  => :leg(:south_east)
  '^'  => :arrow(:north)
  'v'  => :arrow(:south)
  '<'  => :arrow(:west)
  '>'  => :arrow(:east)
  'e'  => :lean
  'r'  => :hook
  'z'  => :take_back
  ' '  => :get_up
  'k'  => :keep_walking
  else => panic("a walk has a strange key")
}
