// The lone dishwasher, up to the elbows in the sink.

pub type Mood = waiting | scrubbing | proud

pub view Dishwasher(mood: Mood) {
  <svg class="dishwasher is-{mood.name}" viewBox="0 0 240 330" aria-hidden="true">
    <g class="body">
      <path class="shirt" d="M62 280 V190 q0 -48 48 -52 h26 q48 4 48 52 V280z"/>
      <path class="apron" d="M92 168 h62 l6 44 l18 14 V280 H68 V226 l18 -14z"/>
      <path class="strap" d="M97 170 L108 138 M149 170 L138 138"/>
      <path class="skin" d="M109 120 h28 v20 q-14 14 -28 0z"/>
      <Head is_proud={mood == :proud}/>
    </g>
    <Arm is_raised={mood == :proud}/>
    <g transform="translate(246 0) scale(-1 1)"><Arm is_raised={mood == :proud}/></g>
    <Sink/>
  </svg>
}

view Arm(is_raised: Bool) {
  <g class="arm">
    if is_raised {
      <path class="sleeve" d="M80 166 Q50 170 40 146"/>
      <path class="glove" d="M37 132 L34 88"/>
      <path class="glove thumb" d="M38 104 l17 -11"/>
    } else {
      <path class="sleeve" d="M76 168 Q54 196 58 218"/>
      <path class="glove" d="M60 226 L94 262"/>
    }
  </g>
}

view Head(is_proud: Bool) {
  <g class="head">
    <circle class="hair" cx="123" cy="80" r="43"/>
    <path class="ears" d="M83 94 h0 M163 94 h0"/>
    <ellipse class="skin" cx="123" cy="93" rx="39" ry="37"/>
    <path class="hair" d="M84 54 h78 v24 q-22 -2 -32 -10 q-18 12 -46 10z"/>
    <path class="cap" d="M80 64 l6 -36 q37 -14 74 0 l6 36 q-43 -12 -86 0z"/>
    <path class="band" d="M84 53 q39 -12 78 0"/>
    <circle class="cheek" cx="101" cy="105" r="7"/>
    <circle class="cheek" cx="149" cy="105" r="7"/>
    if is_proud {
      <path class="line" d="M103 94 q7 -10 14 0 M133 94 q7 -10 14 0"/>
      <path class="grin" d="M112 106 h26 q-2 14 -13 14 q-11 0 -13 -14z"/>
    } else {
      <path class="eyes" d="M111 90 v4 M141 90 v4"/>
      <path class="line" d="M116 110 q10 8 20 0"/>
    }
  </g>
}

const suds = [
  (34, 268, 17), (60, 262, 21), (90, 267, 18), (120, 264, 20), (150, 267, 18), (180, 261, 22),
  (207, 268, 16),
]

const bubbles = [(40, 236, 8), (206, 226, 10), (24, 150, 6), (218, 180, 6), (200, 132, 8)]

view Sink() {
  for index, (x, y, radius) in suds key index { <circle class="suds" cx={x} cy={y} r={radius}/> }
  for index, (x, y, radius) in bubbles key index {
    <circle class="bubble" cx={x} cy={y} r={radius} style.animation-delay="{-370 * index}ms"/>
  }
  <path class="basin" d="M10 276 H230 l-10 54 H20z"/>
  <rect class="lip" x="2" y="270" width="236" height="13" rx="6"/>
  <path class="gleam" d="M36 296 l3 22 M50 296 l2 14"/>
}
