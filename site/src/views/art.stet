// The small drawings that the other views share. Each fits a square of 100 units, and stands on the
// middle of its bottom edge.
import math { tau }
import ../rules/board { Grid }

// Small pans are red saucepans, and they grow through green casseroles into blue stockpots.
pub view Pan(size: Int, pans: Int) {
  live bulk = F64(size - 1) / F64(max(pans - 1, 1))
  live hue = 28.0 + 237.0 * @bulk
  live half = 22.0 + 17.0 * @bulk
  live top = -36.0 - 28.0 * @bulk

  <g class="pan" style.--hue={@hue} style.--lightness={lightness(@hue)}>
    if @bulk < 0.3 {
      <path class="handle" d="M{@half} {@top + 9.0} l18 -7"/>
    } else {
      <path class="handle" d="M{-@half - 6.0} {@top + 11.0} H{@half + 6.0}"/>
    }
    if @bulk > 0.6 {
      <circle class="knob" cy={@top - 12.0} r="4.5"/>
      <path class="enamel" d="M{3.0 - @half} {@top} Q0 {@top - 19.0} {@half - 3.0} {@top}z"/>
    }
    <path class="enamel" d={outline(@half, @top)}/>
    <path class="shine" d="M{5.5 - @half} {@top + 9.0} V-12"/>
    <path class="rim" d="M{-@half - 1.0} {@top} H{@half + 1.0}"/>
    <g class="label" style.translate="0 {@top / 2.0 + 1.0}px">
      <circle r={14.0 + 4.0 * @bulk}/>
      <text class="number" font-size={22.0 + 3.0 * @bulk}>"{size}"</text>
    </g>
  </g>
}

// Yellow turns to mud unless it's lighter than the other hues.
fn lightness(hue: F64) -> F64 { max(0.6, 0.83 - (hue - 92.0).abs() / 380.0) }

fn outline(half: F64, top: F64) -> Text {
  "M{-half} {top} V-10 q0 10 10 10 H{half - 10.0} q10 0 10 -10 V{top}z"
}

// The ghost of a pan whose size isn't known yet.
pub view UnknownPan(name: Str) {
  <g class="unknown">
    <path d={outline(29.0, -50.0)}/>
    <text class="number" y="-24" font-size="30">{name}</text>
  </g>
}

// A kitchen timer in chalk, which is wound further for a later minute.
pub view Timer(minute: Int, minutes: Int) {
  live sweep = 34.0 * tau * F64(minute) / F64(minutes)

  <g class="timer" transform="translate(0 -48)">
    <circle class="dial" r="34"/>
    <circle class="sweep" r="34" transform="rotate(-90)" stroke-dasharray="{@sweep} 999"/>
    <text class="number" font-size="36">"{minute}"</text>
  </g>
}

// The square that one of the drawings above is shown in, when it isn't part of a larger picture.
pub view Square(children: view()) {
  <svg class="square" viewBox="-50 -98 100 100" aria-hidden="true">children()</svg>
}

// A number as its grid shows it.
pub view Token(grid: Grid, number: Int, pans: Int) {
  <Square>
    if grid == :log {
      <Timer minute={number} minutes={pans}/>
    } else {
      <Pan size={number} pans={pans}/>
    }
  </Square>
}
