import random
import ../rules/color { Color }

type Scrap { key number: Int, x: Int, color: Color, delay: F64, seconds: F64 }

const scraps = scatter()

fn scatter() -> List<Scrap> {
  var rng = random.new(4)
  List.filled_by(72, number => Scrap {
    number,
    x: rng.below(1240) - 200,
    color: Color.all[number % 4],
    delay: 1.4 * rng.float(),
    seconds: 2.0 + 1.5 * rng.float(),
  })
}

pub view Confetti() {
  for scrap in scraps {
    <rect
      class="paint-{scrap.color.name}"
      x={scrap.x}
      y="-120"
      width="16"
      height="9"
      style.animation-delay="{scrap.delay}s"
      style.animation-duration="{scrap.seconds}s"
    />
  }
}
