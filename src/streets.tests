import ./night { Night, night_minutes }
import ./planner

test "the walk can be done without a fall, in less than half the night" {
  set_time_limit(120s)
  var night = Night.new(seaside_town())
  for move in planner.plan_night(night.town) { expect night.play(move) is :stands(_) }
  expect night.phase() == :home and night.minutes < night_minutes / 2
}

// The planner doesn't try everything, so this shows that a brace helps, and not that it's needed.
test "the planner only gets through the alley, or the steps, with a brace" {
  set_time_limit(120s)

  // Only the steps lead down to the beach, so the alley is tried with them.
  between: List<Street> = if each(true, false) { [alley(), steps()] } else { [steps()] }
  short_town = Town.new([terrace()] + between + [beach()])
  start = Night.new(short_town).chair
  out = planner.plan_walk(short_town, start, :surf) else panic("there's no way to the sea")
  expect out.moves.has(:hook)
  expect planner.plan_walk(short_town, start, :surf, may_brace: false) is none
}
