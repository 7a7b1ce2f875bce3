// The cassette's plastic and paper.
import unicode

pub const drawing_width = 480.0
pub const hub_x = 160.0
pub const hub_y = 140.0

const title_width = 296.0
const title_size = 29.0

pub view Shell(title: Str, code: Str, is_homemade: Bool, degrees: F64) {
  <rect class="plastic" x="30" y="6" width="420" height="262" rx="18"/>
  <path class="foot" d="M108 267l18-50h228l18 50z"/>
  for x in [152, 192, 288, 328] { <circle class="socket" cx={x} cy="247" r="8"/> }
  for x in [46, 434] {
    for y in [22, 252] {
      <g class="screw" transform="translate({x} {y}) rotate({x + y})">
        <circle r="6"/>
        <path d="M-4 0h8M0-4v8"/>
      </g>
    }
  }

  <Label
    title={title}
    code={code}
    size={if is_homemade { size_to_fit(title) } else { title_size }}
  />
  <rect class="well" x="122" y="104" width="236" height="72" rx="36"/>
  <rect class="glass" x="202" y="119" width="76" height="42" rx="4"/>
  <path class="spool" d="M202 119h16q10 21 0 42h-16zM278 119h-8q-10 21 0 42h8z"/>
  <path class="gauge" d="M232 134v12M240 130v20M248 134v12"/>
  for i, x in [hub_x, drawing_width - hub_x] key i {
    <g transform="translate({x} {hub_y}) rotate({degrees})">
      <circle class="hub" r="24"/>
      <circle class="teeth" r="17"/>
    </g>
  }
}

// SVG can't shrink a text to fit, so this goes by a generous guess at each character's width.
fn size_to_fit(title: Str) -> F64 {
  var ems = 0.0
  for character in unicode.graphemes(title) {
    is_narrow =
      character.size <= 2 and unicode.lower(character) == character and not "mw".contains(character)
    ems += if is_narrow { 0.6 } else if character.size <= 3 { 1.0 } else { 1.25 }
  }

  min(title_size, title_width / ems)
}

view Label(title: Str, code: Str, size: F64) {
  <path class="paper" d="M66 26h348l14 14v158q0 6-6 6H58q-6 0-6-6V40z"/>
  <path class="ruled" d="M112 74h298"/>
  <rect class="code-box" x="66" y="42" width="38" height="32" rx="4"/>
  <text
    class="track-code"
    x="85"
    y="65"
    font-size={if code.size <= 2 { 19 } else { 48 / code.size }}
  >
    {code}
  </text>
  <clipPath id="title-line"><rect x="110" y="28" width="312" height="60"/></clipPath>
  <text class="title" x="120" y="68" font-size={size}>{title}</text>
  <rect class="stripe-record" x="52" y="113" width="376" height="18"/>
  <rect class="stripe-rewind" x="52" y="131" width="376" height="18"/>
  <rect class="stripe-play" x="52" y="149" width="376" height="18"/>
  <text class="small-print" x="416" y="195">"TURN THE PENCIL:  ↺ REWIND  ↻ PLAY"</text>
}
