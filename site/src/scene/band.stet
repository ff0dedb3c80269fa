// The band, who are drawn 440 wide and 250 high. They keep still unless the song is playing.
import ../words { Note }

pub view Band(is_playing: Bool, beat_seconds: F64, sung: Str?) {
  <g
    class="band"
    class.playing={is_playing}
    class.singing={sung is not none}
    style.--beat="{beat_seconds}s"
  >
    <Stage/>
    <g transform="translate(172 212)"><Dragon/></g>
    <g transform="translate(58 240)"><Badger/></g>
    <g transform="translate(372 240)"><Egg/></g>
    <g transform="translate(276 244)"><Cabbage/></g>
    if sung is some(word) { <Bubble word={word}/> }
  </g>
}

view Stage() {
  <g stroke="none">
    <rect width="440" height="250" fill="#ffc94a"/>
    <g class="rays" fill="#ffab4d">
      for ray in 0..12 {
        <path d="M220 150l-38-290h76z" transform="rotate({30 * ray} 220 150)"/>
      }
    </g>
    <rect y="208" width="440" height="42" fill="#8a4b38"/>
    <ellipse cx="220" cy="232" rx="200" ry="15" fill="#a53952"/>
  </g>
  <path d="M0 6q220 34 440 0" fill="none"/>
  for index, note in Note.all key index {
    <circle
      class="bulb note-{note.name}"
      cx={40 + 60 * index}
      cy={30.0 - 1.3 * F64((index - 3).pow(2))}
      r="7"
    />
  }
}

view Dragon() {
  <g class="bobbing">
    <path
      d="M-14-62l-42-42 2 24-14 2 16 12-8 12zM14-62l42-42-2 24 14 2-16 12 8 12z"
      fill="#dba0ff"
    />
    <ellipse cy="-45" rx="26" ry="42" fill="#8f6ae0"/>
    <path d="M-18-114l-6-24 17 17zM18-114l6-24-17 17z" fill="#fbf3df"/>
    <circle cy="-102" r="23" fill="#8f6ae0"/>
    <rect x="-21" y="-100" width="42" height="26" rx="13" fill="#b497f5"/>
    <path d="M-12-83l3 7 3-6zM12-83l-3 7-3-6z" fill="#fff" stroke-width="1.2"/>
    <path d="M-7-93v1M7-93v1M-13-84q13 5 26 0" fill="none"/>
    for x in [-9, 9] {
      <circle cx={x} cy="-109" r="6" fill="#fff" stroke-width="1.5"/>
      <circle cx={x} cy="-108" r="1.3"/>
    }
  </g>
  <path class="drumstick" d="M-20-56l-16-26"/>
  <path class="drumstick offbeat" d="M20-56l16-26"/>
  <path d="M48-48V8m-10 4l10-8 10 8" fill="none"/>
  <ellipse cx="48" cy="-50" rx="21" ry="4" fill="#ffdf55"/>
  <rect x="-58" y="-42" width="34" height="20" rx="3" fill="#c8483c"/>
  <circle cy="-18" r="33" fill="#c8483c"/>
  <circle cy="-18" r="26" fill="#fbf3df"/>
  <text y="-12" font-size="17">"A–G"</text>
}

view Badger() {
  <path class="limb" d="M-12-18V0h-9M12-18V0h9"/>
  <g class="swaying">
    <ellipse cy="-48" rx="29" ry="37" fill="#8b8798"/>
    <path d="M-23-110a8 8 0 1 1 12-10zM23-110a8 8 0 1 0-12-10z" fill="#2a2035"/>
    <path d="M0-123c34 0 32 32 0 48-32-16-34-48 0-48z" fill="#fff"/>
    <path d="M-16-119l9-3 3 38q-16-14-12-35zM16-119l-9-3-3 38q16-14 12-35z" fill="#2a2035"/>
    <path d="M-14-104q4 4 7 0M7-104q4 4 7 0" fill="none" stroke="#fff"/>
    <circle cy="-79" r="3.5" fill="#2a2035"/>
    <g transform="translate(-10 -38) rotate(-38)"><Guitar color="#5fd8d0"/></g>
  </g>
}

view Egg() {
  <path class="limb" d="M-10-24l-8 24h-9M10-24l8 24h9"/>
  <g class="swaying offbeat">
    <path d="M-12-104l-6-18 11 8 3-20 8 18 10-14v17l9-3-10 14z" fill="#ff5f8f"/>
    <path d="M0-110c20 0 34 34 34 56a34 34 0 0 1-68 0c0-22 14-56 34-56z" fill="#fff8e8"/>
    <path d="M-23-86h46l-4 11H6l-6-9-6 9h-13z" fill="#2a2035"/>
    <path d="M-8-67q7 4 13-1" fill="none"/>
    <g transform="translate(-12 -36) rotate(-24)"><Guitar color="#e2483c"/></g>
  </g>
}

view Guitar(color: Literal) {
  <path d="M-20 0c0-20 20-16 24-11 16-8 18 4 14 11 4 7 2 19-14 11-4 5-24 9-24-11z" fill={color}/>
  <path d="M4-3h54l2-3h13V6H60l-2-3H4z" fill="#d9a066"/>
  <path d="M-9-6V6"/>
  <circle class="strumming" cx="-2" cy="-5" r="5" fill="#fff"/>
  <circle cx="46" cy="3" r="5" fill="#fff"/>
}

view Cabbage() {
  <path class="limb" d="M-10-30V0h-10M10-30V0h10"/>
  <g class="bobbing">
    <path
      d="M0-24c-42 4-58-30-48-62 8 0 12 4 16 8-2-20 8-32 20-30 8-8 20-6 26 0 14 0 20 14 18 30 4-4 8-8 16-8 10 32-6 66-48 62z"
      fill="#4fa34a"
    />
    <circle cy="-63" r="35" fill="#b4e68a"/>
    <path
      d="M-30-78q22-2 38-19M31-76Q14-80 0-90M-33-54q12 6 14 20M33-54q-12 6-14 20"
      fill="none"
      stroke="#4fa34a"
    />
    <path d="M-19-68q6-8 12 0M7-68q6-8 12 0" fill="none"/>
    <path class="mouth" d="M-11-56h22c0 24-22 24-22 0z" fill="#7a2230"/>
  </g>
  <path d="M-48 2h24m-12 0v-34l12-12" fill="none" stroke-width="3.5"/>
  <circle cx="-22" cy="-46" r="6.5" fill="#c9c4d6"/>
}

view Bubble(word: Str) {
  half_width = 8 * word.size + 12

  <g class="bubble" transform="translate(300 40)">
    <path
      d="M{-half_width} 0H{half_width}q10 0 10 10v20q0 10-10 10H4l-22 46 4-46H{-half_width}q-10 0-10-10V10q0-10 10-10z"
      fill="#fff"
    />
    <text y="28" font-size="22">{word}</text>
  </g>
}
