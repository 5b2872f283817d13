// What the game says under the map.
import ./chair { Chair, Refusal }
import ./gait
import ./keyboard { key_for }
import ./night { fall_minutes }
import ./playthrough { Notice, Playthrough }
import ./pose { Leg }
import ./theme { Tone }
import ./town { Town }

pub fn message(playthrough: Playthrough) -> (Text, Tone) {
  if playthrough.night.is_over() { return ("", :calm) }
  if playthrough.notice is some(notice) { return about_notice(notice) }

  (town, pose) = (playthrough.night.town, playthrough.night.chair.pose)
  if pose.lifted is some(leg) { return about_lifted_foot(playthrough.night.chair, town, leg) }
  if gait.is_stuck(playthrough.night.chair, town) {
    return ("Every leg is pinned. Press Z to take back a step.", :worried)
  }

  street = town.street_at(pose.seat.x)
  (if playthrough.night.has_seen_sea { street.advice_home } else { street.advice }, :calm)
}

fn about_lifted_foot(chair: Chair, town: Town, leg: Leg) -> (Text, Tone) {
  ground = town.ground(chair.pose.foot(leg).cell).title
  key = key_for(:leg(leg))
  match gait.prospects(chair, town, leg) {
    :nowhere =>
      ("This foot has nowhere safe to stand. Z puts it back, and takes no time.", :worried)
    :only_here => (
      "The foot is over {ground}, its only safe foothold. {key} places it, and Z puts it back.",
      :calm,
    )
    :elsewhere => (
      "The foot is over {ground}. The arrows aim it at another ○, {key} places it, and Z puts it back.",
      :calm,
    )
  }
}

fn about_notice(notice: Notice) -> (Text, Tone) {
  match notice {
    :refused(reason) => (about_refusal(reason), :worried)
    :fell(_) => (
      "Over it goes! The weight ◆ was outside the supports. Settling the cat takes {fall_minutes} minutes. Press Space to get up.",
      :worried,
    )
    :reached_the_sea => (
      "The sea! It's cold, and much bigger than a puddle. The cat sleeps through it. Now hurry back under the table.",
      :glad,
    )
    :took_back => ("The chair takes back a step. The clock doesn't.", :calm)
    :nothing_to_take_back => ("There's no step to take back.", :calm)
  }
}

fn about_refusal(reason: Refusal) -> Text {
  match reason {
    :leg_is_up => "Place the lifted leg first, or press Z to put it back."
    :no_leg_is_up => "Lift a leg first."
    :out_of_reach(leg) => "Leg {key_for(:leg(leg))} can't reach that way any further."
    :too_steep => "That's too far above or below the other feet."
    :no_foothold(ground) => "A foot can't stand on {ground.title}."
    :foothold_is_taken => "Another foot is already there."
    :blocked(ground) => "There's {ground.title} in the way."
    :no_wall => "To lean, the seat needs a wall along the whole of one side."
    :no_railing => "There's no railing within reach."
    :would_tip => "The chair thinks better of it: that would tip it over."
  }
}
