// The jumper. It's drawn sitting at the origin, and facing the player.

pub type Mood = calm | worried | leaping | glad

pub view Frog(mood: Mood) {
  <g class="frog {mood.name}">
    for side in [1, -1] {
      <g transform="scale({side} 1)">
        if mood == :leaping {
          <path class="limb" d="M 11 -10 Q 24 0 15 12 L 20 25 m -6 3 l 6 -3 l 6 2"/>
        } else {
          <ellipse class="haunch" cx="19" cy="-10" rx="9" ry="12" transform="rotate(25 19 -10)"/>
          <path class="limb" d="M 18 0 h 13"/>
        }
      </g>
    }
    <ellipse class="skin" cy="-16" rx="19" ry="17"/>
    <ellipse class="belly" cy="-12" rx="12" ry="12"/>
    <ellipse class="skin" cy="-33" rx="23" ry="14"/>
    for side in [1, -1] {
      <g transform="scale({side} 1)">
        <path
          class="limb arm"
          d={
            if mood is :leaping | :glad {
              "M 16 -21 Q 29 -22 32 -35"
            } else {
              "M 13 -17 Q 13 -6 9 1 h 5"
            }
          }
        />
        <circle class="skin" cx="12" cy="-46" r="9.5"/>
        <g class="eye">
          <circle cx="12" cy="-46" r="6.5" fill="white"/>
          <circle class="pupil" cx="11.5" cy="-46" r="3.6"/>
        </g>
        <ellipse class="cheek" cx="16" cy="-31" rx="4" ry="2.5"/>
      </g>
    }
    match mood {
      :calm => <path class="mouth" d="M -9 -32 Q 0 -24 9 -32"/>
      :worried => <path class="mouth" d="M -7 -28 Q 0 -34 7 -28"/>
      :leaping | :glad => <path class="mouth open" d="M -9 -33 Q 0 -17 9 -33 Z"/>
    }
  </g>
}
