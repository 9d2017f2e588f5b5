// The wall's patches, and the paint on them.
import ../play
import ./paths

const texture_count = 5

pub view Mural() {
  live outlines = play.game.wall.patches.map(patch => paths.of_polygon(patch))

  <g class="mural">
    <Textures/>
    for i, outline in @outlines key i {
      <path id="patch-{i}" class="patch plaster-{i % 3}" d={outline}/>
    }
    for i, outline in @outlines key i {
      <path class="seam texture-{i % texture_count}" d={outline}/>
    }
  </g>
}

// Bricks, planks, pebbles, tiles and shingles, which show through the paint.
view Textures() {
  <defs class="textures">
    <pattern id="texture-0" width="40" height="28" patternUnits="userSpaceOnUse">
      <path d="M0 1H40M0 15H40M10 1V15M30 15V28"/>
    </pattern>
    <pattern id="texture-1" width="40" height="120" patternUnits="userSpaceOnUse">
      <path d="M1 0V120M21 0V120M1 30H21M21 90H40M8 36h1M14 36h1M28 96h1M34 96h1"/>
    </pattern>
    <pattern id="texture-2" width="24" height="24" patternUnits="userSpaceOnUse">
      <circle cx="6" cy="6" r="1.6"/>
      <circle cx="18" cy="18" r="1.6"/>
    </pattern>
    <pattern id="texture-3" width="32" height="32" patternUnits="userSpaceOnUse">
      <path d="M0 0L32 32M32 0L0 32"/>
    </pattern>
    <pattern id="texture-4" width="28" height="28" patternUnits="userSpaceOnUse">
      <path d="M0 0a14 13 0 0 0 28 0M-14 14a14 13 0 0 0 28 0a14 13 0 0 0 28 0"/>
    </pattern>
  </defs>
}
