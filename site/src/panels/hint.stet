// One line about whatever matters most just now.
import ../aiming
import ../play

fn advice() -> Str {
  glance = aiming.aim?.glance() else 0.0
  if aiming.is_over_quay { return "Let go here to keep the balloon." }
  if aiming.is_standing {
    return if play.can_throw {
      "Drag on the canal to adjust, then Throw."
    } else {
      "Throw waits for this one to land."
    }
  }

  if glance > 0.5 {
    return "A glancing arc: a long streak that drips. Esc or the quay calls it off."
  }

  if glance > 0.0 {
    return "A slanting arc: a lopsided splash. Stretch it further for a streak."
  }

  if aiming.is_by_finger {
    return "Lift your finger to line this up, or drag for a streak."
  }

  if play.game.splashes.is_empty() and aiming.forecast is not none {
    return "The marks show what this lob will change. Press and drag for a glancing streak."
  }

  if play.game.splashes.is_empty() {
    return "Pick a bucket. Click the wall to lob, or tap it to line a lob up. Drag for a streak."
  }

  if not play.clashes.is_empty() {
    return "A flashing border has one color on both sides. Give one side more of another."
  }

  if play.game.balloons_left() < play.bare_count {
    return "There are more bare patches than balloons, so make one splash color several."
  }

  "Color every patch, and keep neighbors different. Touching at a corner is fine."
}

pub view Hint() {
  <p id="hint" class.between-buttons={aiming.is_standing}><span>{advice()}</span></p>
}
