// The walk in test/run.stet, for tests that play it.
import ./app { Command }

// ^, v, < and > stand for the arrows.
pub const walk = """
  >a^^>>a^s>sww^a^^<aqvq>^e>a^a>wws^sqq>>a^a>wvwqvqss>a^a>>wvws^sqvq>a^a>>wwa^as^sqvq>>>aas^
  swwqvq>>>s^>saawwqq>>>q>qwws^^sa^a>>ww>ssavvaqvq>>wvw>ssaaq^>q>>wwqvq>s>saa>>wwqvq>aas^s>q
  >>>qq>qwwwwavv>v>>as^>>svv>ww>>eqvqsswwa^^>a>>qq>s^>>>swwa^a>>wwqq>ssaa>>q^>qww>a^as^s>qq>
  a>avww>rq>qss>w>>w>aaqqss>w>>w>>ra>aqqssww>>q>>>qav>as^s>w^>>w>rsvvs>qqa>vawvw>v>avv>>as^s
  s^<saa<^s^s<wv<wqqaa<<wwssqq<a^<a<<r>qq<s<ss>sa^awwaass<qqav<aww<ss<<rwwqqa^a<wws^s<qvqa^^
  a^e<<s^swvwa^^<a<qq<<a^awws^^<s<qq<ww<ssaa<qq<ww<a^^aq^<qss<<wvvw<ssa^avqq<<wv<wqq^<s^saa<
  <s^sa^<awvwqvq<^<ssaav<wv<<<wqvv<q<aa<s^^<<<s<w<<<wq^^q<sv<<saa<<wvv<wvqvv<q<s<<sa^a<<s^<s
  w<wqvq^<aav<qvqwvw^svs<<aav<wvv<ws^svqvq<<w<w^a^^a<s^sqvq<a^av<w<<w^<qvq^s^<<<s<aa<vwv<w<^
  sv<<saavqvqv<<w<w<
  """.replace("\n", "")

// Falls at the table, the last of which ends at 07:00.
pub const oversleep = "q ".repeat(31) + "q"

// Returns what a terminal sends for these keys.
pub fn with_arrows(keys: Str) -> Text {
  keys.replace("^", "\x1b[A").replace("v", "\x1b[B").replace(">", "\x1b[C").replace("<", "\x1b[D")
}

pub fn commands_for(keys: Str) -> List<Command> { keys.char_list().map(key => command_for(key)) }

table command_for(key: Char) -> Command {
  'q'  => :leg(:north_west)
  'w'  => :leg(:north_east)
  'a'  => :leg(:south_west)
  's'  => :leg(:south_east)
  '^'  => :arrow(:north)
  'v'  => :arrow(:south)
  '<'  => :arrow(:west)
  '>'  => :arrow(:east)
  'e'  => :lean
  'r'  => :hook
  'z'  => :take_back
  ' '  => :get_up
  'k'  => :keep_walking
  else => panic("a walk has a strange key")
}
