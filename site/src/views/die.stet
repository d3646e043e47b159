// A twelve-sided die, in the color of whichever seat it's inside. With no face, it hasn't been
// rolled.
pub view DieFace(face: Int?, ...svg) {
  <svg class="die" viewBox="-25 -25 50 50" ...>
    <path
      class="body"
      d="M0 -23.5L13.8 -19L22.3 -7.3V7.3L13.8 19L0 23.5L-13.8 19L-22.3 7.3V-7.3L-13.8 -19z"
    />
    <path class="face" d="M0 -17.5L16.6 -5.4L10.3 14.2H-10.3L-16.6 -5.4z"/>
    <path
      class="edges"
      d="M0 -17.5v-6M16.6 -5.4l5.7 -1.9M10.3 14.2l3.5 4.8M-10.3 14.2l-3.5 4.8M-16.6 -5.4l-5.7 -1.9"
    />
    <text y="7">
      if face is some(number) { "{number}" } else { "?" }
    </text>
  </svg>
}
