// The large letters on the water, which act out each leap.
import ./motion { Tile }
import ./wording { capitals }

pub view Tiles(tiles: [Tile], caption_opacity: F64 = 0.0) {
  for i, tile in tiles key i {
    <g class="tile {tile.fate?.name else "resting"}">
      <g
        transform="translate({tile.at.spelled()}) rotate({tile.tilt}) scale({tile.size * tile.face} {tile.size})"
        opacity={tile.opacity}
      >
        <rect class="edge" x="-28" y="-25" width="56" height="57" rx="11"/>
        <rect class="face" x="-28" y="-29" width="56" height="56" rx="11"/>
        <text class="letter" y="12">{capitals([tile.letter])}</text>
        if tile.was is some(was) {
          <circle class="was" cx="-25" cy="-27" r="12"/>
          <text class="was" x="-25" y="-21.5">{capitals([was])}</text>
        }
      </g>
      if tile.fate is some(fate) {
        <text
          class="caption"
          class.crowded={tiles.size > 6}
          x={tile.at.x}
          y="504"
          opacity={caption_opacity}
        >
          {fate.name}
        </text>
      }
    </g>
  }
}
