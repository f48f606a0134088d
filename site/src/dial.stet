// The great dial round the sheet, which counts down to the bell and carries the reign's caption.
import ./drafting { ticks, turned_by }
import ./race { term_ms }
import ./session

const radius = 480.0
const term_seconds = term_ms / 1000

pub view Dial() {
  live share_gone = F64(session.orrery.race.elapsed_ms) / F64(term_ms)
  live reign_number = session.chronicle.current.number

  <g class="dial">
    <path class="center-lines" d={ticks(4, 0.0, radius)}/>
    <circle r={radius}/>
    <circle r={radius + 12.0}/>
    <path d={ticks(term_seconds * 5, radius, radius + 5.0)}/>
    <path d={ticks(term_seconds, radius - 7.0, radius + 12.0)}/>
    for seconds in 5..term_seconds by 5 {
      <text
        class="numeral"
        y={26.0 - radius}
        transform={turned_by(-360.0 * F64(seconds) / F64(term_seconds))}
      >
        {seconds}
      </text>
    }
    <circle
      class="gone"
      r={radius + 12.0}
      pathLength="1000"
      stroke-dasharray="{(@share_gone * 1000.0).to_fixed(1)} 1000"
      transform="rotate(-90)"
    />
    <path
      class="hand"
      d="M0 {-radius - 10.0} l-8 24 h16 Z"
      transform={turned_by(360.0 * @share_gone)}
    />
    <path id="caption-line" d="M-524 0 A524 524 0 0 0 524 0" stroke="none"/>
    <text class="caption" key={@reign_number}>
      <textPath href="#caption-line" startOffset="50%">
        "“{session.chronicle.current.promise}”"
      </textPath>
    </text>
    <Bell key={@reign_number} has_struck={@reign_number > 0}/>
  </g>
}

view Bell(has_struck: Bool) {
  <g class.struck={has_struck} transform="translate(0 -532)">
    <circle class="peal" cy="24" r="30"/>
    <path
      class="bell"
      d="M-3 5 v-5 h6 v5 M-5 40 a5 5 0 0 0 10 0 M-22 40 q9 -8 9 -21 a13 14 0 0 1 26 0 q0 13 9 21 Z M-16 33 h32"
    />
  </g>
}
