// How much each color covers of the patch that's being aimed at.
import ../aiming
import ../play
import ../rules/aim { Aim }
import ../rules/coat { Coat }
import ../rules/color { Color }
import ../rules/wall { Wall }
import ../scene/emblem { Emblem }

live aimed_patch = if aiming.aim is some(aim) { patch_under(aim, play.game.wall) } else { none }

// A target on the wall's very side may be on a patch's outline, and inside none.
fn patch_under(aim: Aim, wall: Wall) -> Size? {
  wall.patches.find_where(patch => patch.contains(aim.target))
    else wall.patches.find_where(patch => patch.distance_to_outline(aim.target) < 1e-6)
}

fn share_of(coat: Coat, color: Color) -> Text {
  percent = 100.0 * F64(coat.coverage(color)) / F64(coat.spots.size)
  if 0.0 < percent < 1.0 { "<1%" } else { "{percent.to_fixed(0)}%" }
}

fn entry_for(coat: Coat, color: Color) -> Text {
  share = share_of(coat, color)
  if coat.color != color { return share }
  if coat.color_leads() { "{share} leads" } else { "{share} stays, on a tie" }
}

pub view Coverage() {
  <div id="coverage">
    if @aimed_patch is some(patch) {
      coat = play.game.coats[patch]
      if coat.color is none { "This patch is bare." }
      for color in coat.ranking() {
        <span>
          <svg viewBox="-13 -13 26 26" role="img" aria-label={color.label}>
            <Emblem color={color}/>
          </svg>
          {entry_for(coat, color)}
        </span>
      }
    } else {
      "Aim to see coverage."
    }
  </div>
}
