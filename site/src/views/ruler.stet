// A picture of a note such as A 2 V 3 B: two comparison stars, the steps between them, and V.
import ../rules/magnitudes { Magnitude, interpolate }
import ../rules/shorthand { Bracket }

const start = 20.0
const length = 180.0

pub view Ruler(bracket: Bracket, first: Magnitude, second: Magnitude) {
  steps = bracket.before + bracket.after
  variable = interpolate(first, bracket.before, bracket.after, second)
  step_width = length / F64(steps)

  <svg
    class="ruler"
    viewBox="0 0 220 48"
    role="img"
    aria-label="V is {bracket.before} of {steps} steps from {bracket.first} to {bracket.second}"
  >
    <path d="M {start} 23 h {length}"/>
    for step in 1..steps { <path d="M {start + F64(step) * step_width} 19 v 8"/> }
    <Star
      x={start}
      radius={if first <= second { 6.0 } else { 3.0 }}
      label={bracket.first}
      magnitude={first}
    />
    <Star
      x={start + length}
      radius={if first <= second { 3.0 } else { 6.0 }}
      label={bracket.second}
      magnitude={second}
    />
    <g class="variable">
      <Star
        x={start + F64(bracket.before) * step_width}
        radius={4.5}
        label="V"
        magnitude={variable}
      />
    </g>
  </svg>
}

view Star(x: F64, radius: F64, label: Str, magnitude: Magnitude) {
  <circle cx={x} cy="23" r={radius}/>
  <text class="label" x={x} y="11">{label}</text>
  <text x={x} y="43">"{magnitude}"</text>
}
