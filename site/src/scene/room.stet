// The fittings of the kitchen, which stay still.
import ../rules/kitchen { Layout, Stack }
import ./poses { counter_y, height, hook_x, level_height, level_y, rail_y, stack_x, width }

pub view Wall() {
  <defs>
    <pattern id="tiles" width="100" height="72" patternUnits="userSpaceOnUse">
      <rect class="grout" width="100" height="72"/>
      <rect class="tile" x="1" y="1" width="98" height="34" rx="4"/>
      <rect class="tile other" x="-49" y="37" width="98" height="34" rx="4"/>
      <rect class="tile other" x="51" y="37" width="98" height="34" rx="4"/>
    </pattern>
    <radialGradient id="gloom" cx="0.55" cy="0.4" r="0.75">
      <stop offset="0.3" stop-color="#04181c" stop-opacity="0"/>
      <stop offset="1" stop-color="#04181c" stop-opacity="0.6"/>
    </radialGradient>
  </defs>
  <rect fill="url(#tiles)" width={width} height={height}/>
  <rect fill="url(#gloom)" width={width} height={height}/>
}

pub view Hatch() {
  <defs>
    <linearGradient id="lamplight" x2="0" y2="1">
      <stop offset="0" stop-color="#f2a548"/>
      <stop offset="1" stop-color="#ffecc2"/>
    </linearGradient>
  </defs>
  <rect class="wood" x="18" y="26" width="460" height="126" rx="10"/>
  <rect fill="url(#lamplight)" x="28" y="36" width="440" height="112" rx="4"/>
  <rect class="steel" x="28" y="36" width="440" height="30" rx="3"/>
  <path class="slats" d="M 28 44 h 440 M 28 52 h 440 M 28 60 h 440"/>
  <rect class="steel" x="10" y="146" width="476" height="12" rx="4"/>
  <Plaque x={248.0} words="HATCH"/>
}

pub view Rail(hook_count: Int) {
  <rect class="wood" x="522" y={rail_y - 16.0} width="462" height="22" rx="7"/>
  for hook in 0..hook_count {
    <path class="hook" d="M {hook_x(hook)} {rail_y - 4.0} v 20"/>
  }
  <Plaque x={753.0} words="RACK"/>
}

view Plaque(x: F64, words: Str) {
  <rect class="plaque" x={x - 48.0} y="14" width="96" height="26" rx="13"/>
  <text class="sign" x={x} y="28">{words}</text>
}

pub view Counter() {
  <rect class="cupboard" y={counter_y} width={width} height={height - counter_y}/>
  <rect class="steel" x="-5" y={counter_y - 10.0} width={width + 10.0} height="26"/>
}

// A stack's frame has a notch for each pan that it can hold.
pub view StackFrame(layout: Layout, stack: Stack) {
  live x = stack_x(layout, stack)
  live top = level_y(layout.height - 1)

  <rect
    class="frame"
    x={@x - 60.0}
    y={@top - 4.0}
    width="120"
    height={counter_y - @top - 6.0}
    rx="8"
  />
  for level in 1..layout.height {
    <path class="notch" d="M {@x - 60.0} {level_y(level) + level_height} h 120"/>
  }
  <circle class="disc" cx={@x} cy="473" r="18"/>
  <text class="numeral" x={@x} y="474">{stack.label}</text>
}

pub view Tap(is_running: Bool) {
  <rect class="water" class.running={is_running} x="850" y="280" width="16" height="125"/>
  <path class="pipe" d="M 950 410 V 268 a 46 46 0 0 0 -92 0 v 8"/>
  <path class="pipe shine" d="M 950 410 V 268 a 46 46 0 0 0 -92 0 v 8"/>
  <rect class="brass" x="845" y="272" width="26" height="14" rx="4"/>
  <rect class="brass" x="930" y="330" width="40" height="10" rx="5"/>
}

pub view Sink() {
  for i in 0..17 {
    <circle class="foam" cx={530 + 26 * i} cy={400 - i * 7 % 9} r={15 + i * 5 % 8}/>
  }
  <path class="basin" d="M 512 406 h 452 l -12 74 q -3 16 -20 16 h -388 q -17 0 -20 -16 Z"/>
  <rect class="basin lip" x="502" y="398" width="472" height="18" rx="9"/>
  <text class="sign" x="738" y="456">"SINK"</text>
  for i in 0..6 {
    <circle
      class="bubble"
      cx={540 + 73 * i}
      cy="385"
      r={5 + i * 3 % 5}
      style.animation-delay="{-1.7 * F64(i)}s"
    />
  }
}
