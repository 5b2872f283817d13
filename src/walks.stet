// Keys that the tests and test/run.stet both play. The game doesn't use them, but a script can't
// import a .tests file. ^, v, < and > stand for the arrows.

// A walk to the sea and back that planner.tests found.
pub const walk = """
  >a^^>>a^s>sww^a^^<aqvq>^e>a^a>wws^sqq>>a^a>wvwqvqss>a^a>>wvws^sqvq>a^a>>wwa^as^sqvq>>>aas^
  swwqvq>>>s^>saawwqq>>>q>qwws^^sa^a>>ww>ssavvaqvq>>wvw>ssaaq^>q>>wwqvq>s>saa>>wwqvq>aas^s>q
  >>>qq>qwwwwavv>v>>as^>>svv>ww>>eqvqsswwa^^>a>>qq>s^>>>swwa^a>>wwqq>ssaa>>q^>qww>a^as^s>qq>
  a>avww>rq>qss>w>>w>aaqqss>w>>w>>ra>aqqssww>>q>>>qav>as^s>w^>>w>rsvvs>qqa>vawvw>v>avv>>as^s
  s^<saa<^s^s<wv<wqqaa<<wwssqq<a^<a<<r>qq<s<ss>sa^awwaass<qqav<aww<ss<<rwwqqa^a<wws^s<qvqa^^
  a^e<<s^swvwa^^<a<qq<<a^awws^^<s<qq<ww<ssaa<qq<ww<a^^aq^<qss<<wvvw<ssa^avqq<<wv<wqq^<s^saa<
  <s^sa^<awvwqvq<^<ssaav<wv<<<wqvv<q<aa<s^^<<<s<w<<<wq^^q<sv<<saa<<wvv<wvqvv<q<s<<sa^a<<s^<s
  w<wqvq^<aav<qvqwvw^svs<<aav<wvv<ws^svqvq<<w<w^a^^a<s^sqvq<a^av<w<<w^<qvq^s^<<<s<aa<vwv<w<^
  sv<<saavqvqv<<w<w<
  """.replace("\n", "")

// Returns what a terminal sends for these keys.
pub fn with_arrows(keys: Str) -> Text {
  keys.replace("^", "\x1b[A").replace("v", "\x1b[B").replace(">", "\x1b[C").replace("<", "\x1b[D")
}
