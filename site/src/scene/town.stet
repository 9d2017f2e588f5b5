// What's behind and around the wall. Its colors are muted, so that only paint is bright.
import random
import ../rules/quilt
import ./camera { far_bank }

const house_width = 116.0

// Each path runs over the top of a house, from its left eave to its right.
table Gable | path: Str {
  stepped   | "h14v-20h15v-20h15v-20h28v20h15v20h15v20h14"
  bell      | "q30 -4 32 -44a26 22 0 0 1 52 0q2 40 32 44"
  pointed   | "l46 -58v-12h24v12l46 58"
}

type House { key number: Int, left: F64, floors: Int, gable: Gable }

const houses = plan_street()

fn plan_street() -> List<House> {
  var rng = random.new(7)
  List.filled_by(24, number => {
    gap = 24.0 + F64(number / 2) * house_width
    left = if number % 2 == 0 { -gap - house_width } else { quilt.width + gap }
    House { number, left, floors: 3 + rng.below(3), gable: Gable.all[number % 3] }
  })
}

pub view Town() {
  <linearGradient id="sky" gradientUnits="userSpaceOnUse" x1="0" x2="0" y1="-420" y2="260">
    <stop offset="0" stop-color="#9fd3e6"/>
    <stop offset="0.6" stop-color="#dcefee"/>
    <stop offset="1" stop-color="#ffe6c4"/>
  </linearGradient>
  <rect class="sky" x="-3000" y="-3000" width="7000" height={3000.0 + far_bank}/>
  for (x, y) in [(-330, 40), (40, -190), (560, -110), (900, 10), (1250, -20), (420, -330)] key x {
    <path
      class="cloud"
      d="M{x} {y}a22 22 0 0 1 14 -40a38 38 0 0 1 72 -8a26 26 0 0 1 42 18a16 16 0 0 1 4 30Z"
    />
  }
  for house in houses { <Facade house={house}/> }
  <Stonework/>
}

view Facade(house: House) {
  height = F64(house.floors) * 66.0 + 76.0

  <g class="facade-{house.number % 5}" transform="translate({house.left} {quilt.height - height})">
    <path class="front" d="M0 {height}V0{house.gable.path}V{height}Z"/>
    <circle class="window" cx="58" cy="-22" r="9"/>
    for floor in 0..house.floors {
      for column in 0..3 {
        <path
          class="window"
          class.lit={(house.number * 3 + floor * 5 + column * 2) % 7 == 0}
          d="M{14 + column * 33} {14 + floor * 66}h22v40h-22Zm0 16h22"
        />
      }
    }
    <path class="door" d="M16 {height}v-46a14 14 0 0 1 28 0v46Z"/>
    <path class="window" d="M58 {height - 58.0}h44v38h-44Zm22 0v38"/>
  </g>
}

// The piers and the coping that frame the wall, and the bank that it stands on.
view Stonework() {
  <g class="stone">
    <rect class="bank" x="-3000" y={quilt.height} width="7000" height={far_bank - quilt.height}/>
    <path class="joints" d="M-3000 {(quilt.height + far_bank) / 2.0}h7000" stroke-width="32"/>
    <rect y="-16" width={quilt.width} height="16"/>
    <path class="joints" d="M0 -8h{quilt.width}" stroke-width="16"/>
    for x in [-12.0, quilt.width + 12.0] key x < 0.0 {
      <circle cx={x} cy="-33" r="11"/>
      <rect x={x - 12.0} y="-22" width="24" height={quilt.height + 22.0}/>
      <path class="joints" d="M{x} 0v{quilt.height}" stroke-width="24"/>
    }
  </g>
}
