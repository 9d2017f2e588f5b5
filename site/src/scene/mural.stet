// The wall's patches, and the paint on them.
import ../play
import ../rules/borders { shared_edges }
import ../rules/quilt
import ./emblem { Emblem }
import ./paint { Paint }
import ./paths

const texture_count = 5

live patches = play.game.wall.patches
live outlines = @patches.map(patch => paths.of_polygon(patch))

pub view Mural() {
  <Textures/>
  <clipPath id="wall-face"><rect width={quilt.width} height={quilt.height}/></clipPath>
  <g class="mural" class.finished={play.outcome == :won}>
    <Patches/>
    if not play.shows_answer { <Splashes/> }
    for i, outline in @outlines key i {
      <path class="seam texture-{i % texture_count}" d={outline}/>
    }
    if not play.shows_answer { <Clashes/> }
    <Emblems/>
  </g>
}

view Patches() {
  <g id="patches">
    for i, outline in @outlines key i {
      paint = play.patch_colors[i]?.name else "none"
      <path id="patch-{i}" class="patch plaster-{i % 3} paint-{paint}" d={outline}/>
    }
  </g>
}

// The newest splash is drawn again on top while it's wet, so that it still shows as a finished
// wall's paint fades.
view Splashes() {
  <g clip-path="url(#wall-face)">
    <g class="dry">
      for i, splash in play.game.splashes key i { <Paint splash={splash}/> }
    </g>
    if play.game.splashes.last() is some(newest) {
      <g class="wet" key={play.game.splashes.size}><Paint splash={newest}/></g>
    }
  </g>
}

view Clashes() {
  for border in play.clashes key (border.first, border.second) {
    line = paths.of_edges(shared_edges(@patches[border.first], @patches[border.second]))
    <g id="clash-{border.first}-{border.second}" class="clash">
      <path class="backing" d={line}/>
      <path class="lamp" d={line}/>
    </g>
  }
}

view Emblems() {
  for i, patch in @patches key i {
    color = play.patch_colors[i] else continue
    <g transform="translate({paths.of_point(patch.center())})">
      <g id="emblem-{i}" class="pinned" key={color}><Emblem color={color}/></g>
    </g>
  }
}

// Bricks, planks, pebbles, tiles and shingles, which show through the paint.
view Textures() {
  <defs class="textures">
    <pattern id="texture-0" width="40" height="28" patternUnits="userSpaceOnUse">
      <path d="M0 1H40M0 15H40M10 1V15M30 15V28"/>
    </pattern>
    <pattern id="texture-1" width="40" height="120" patternUnits="userSpaceOnUse">
      <path d="M1 0V120M21 0V120M1 30H21M21 90H40M8 36h1M14 36h1M28 96h1M34 96h1"/>
    </pattern>
    <pattern id="texture-2" width="24" height="24" patternUnits="userSpaceOnUse">
      <circle cx="6" cy="6" r="1.6"/>
      <circle cx="18" cy="18" r="1.6"/>
    </pattern>
    <pattern id="texture-3" width="32" height="32" patternUnits="userSpaceOnUse">
      <path d="M0 0L32 32M32 0L0 32"/>
    </pattern>
    <pattern id="texture-4" width="28" height="28" patternUnits="userSpaceOnUse">
      <path d="M0 0a14 13 0 0 0 28 0M-14 14a14 13 0 0 0 28 0a14 13 0 0 0 28 0"/>
    </pattern>
  </defs>
}
