// The water, which reflects the wall, and the quay that the painter is stuck on.
import ../rules/quilt
import ./camera { far_bank, near_bank }

const depth = near_bank - far_bank

pub view Canal() {
  <rect class="water" x="-3000" y={far_bank} width="7000" height={depth}/>
  <use href="#patches" transform="translate(0 {near_bank}) scale(1 {-depth / quilt.height})"/>
  <linearGradient id="depths" x2="0" y2="1">
    <stop offset="0" stop-opacity="0.25"/>
    <stop offset="0.95"/>
  </linearGradient>
  <rect class="depths" y={far_bank} width={quilt.width} height={depth}/>
  for row in 0..7 {
    line = "M{-3000 + row * 137} {far_bank + 14.0 + F64(row) * 16.0}h7000"
    <path class="trough" d={line}/>
    <path class="glint" d={line}/>
  }
  <Duck/>
  <Quay/>
}

view Duck() {
  <g transform="translate(130 {far_bank + 48.0})">
    <g class="duck">
      <path class="wake" d="M-46 6h20M-20 9h44"/>
      <path class="beak" d="M20 -22l11 3l-11 4Z"/>
      <path class="feathers" d="M-24 -14q14 8 29 1a9 9 0 1 1 13 1q8 18 -14 18q-26 2 -28 -20Z"/>
      <circle cx="15" cy="-21" r="1.5"/>
    </g>
  </g>
}

view Quay() {
  <pattern id="cobbles" width="48" height="36" patternUnits="userSpaceOnUse">
    <rect class="mortar" width="48" height="36"/>
    <path class="cobble" d="M9 9h30M-15 27h30M33 27h30"/>
  </pattern>
  <rect class="quay" x="-3000" y={near_bank} width="7000" height="3000"/>
  <rect class="curb" x="-3000" y={near_bank} width="7000" height="14"/>
}
