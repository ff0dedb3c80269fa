// The house in cross-section, from the cat upstairs to the basement door. All that matters is
// between 0 and 1120 across. The walls go on further, to fill a window that's wide and short.
import ../player { Flight }
import ../words { note_of }

const stair_count = 7

pub view House(is_open: Bool, flights: [Flight], children: view()) {
  <svg
    id="house"
    class="house"
    class.open={is_open}
    class.audible={is_open or flights.any(flight => note_of(flight.letter) is not none)}
    viewBox="-400 0 1920 320"
    preserveAspectRatio="xMidYMid slice"
    role="img"
    aria-label={
      if is_open {
        "The basement door is open, and there’s the band"
      } else {
        "A cat listens at the top of the stairs. The basement door is shut"
      }
    }
  >
    <g class="camera">
      <Cellar/>
      <Upstairs/>
      <Stairs/>
      <Cat/>
      <rect x="528" y="38" width="464" height="262" rx="6" fill="#1d1424"/>
      <svg x="540" y="50" width="440" height="250" viewBox="0 0 440 250">children()</svg>
      <rect class="glare" x="540" y="50" width="440" height="250"/>
      <path class="spill" d="M540 300h440l50 20H490z"/>
      <Door flights={flights}/>
      for flight in flights {
        note = note_of(flight.letter) else continue
        <g transform="translate(760 {176 + flight.number % 3 * 16})">
          <g class="escaping note-{note.name}">
            <path d="M15 0v-40c2 12 16 10 11 26"/>
            <circle r="16"/>
            <text y="7">{note.label}</text>
          </g>
        </g>
      }
    </g>
  </svg>
}

view Cellar() {
  <pattern id="bricks" width="56" height="44" patternUnits="userSpaceOnUse">
    <rect width="56" height="44" fill="#3b2f52"/>
    <path d="M0 1h56M0 23h56M14 1v22M42 23v22" stroke="#2e2442" stroke-width="2.5"/>
  </pattern>
  <rect x="-400" width="1920" height="300" fill="url(#bricks)"/>
  <rect x="-400" y="300" width="1920" height="20" fill="#271e38"/>
  <path d="M320 16h734q22 0 22 22v150" fill="none" stroke="#665a84" stroke-width="11"/>
  <path d="M480 8v16M900 8v16M1068 100h16" stroke="#8275a3" stroke-width="7"/>
  <rect x="1046" y="170" width="62" height="132" rx="16" fill="#665a84"/>
  <circle cx="1077" cy="205" r="13" fill="#e9dfc8"/>
  <path d="M1077 205l7-7" stroke="#c8483c" stroke-width="3"/>
  <rect x="1063" y="262" width="28" height="18" rx="4" fill="#ff9d47"/>
}

view Upstairs() {
  <pattern id="wallpaper" width="30" height="10" patternUnits="userSpaceOnUse">
    <rect width="30" height="10" fill="#f3d9a4"/>
    <rect width="11" height="10" fill="#ebc888"/>
  </pattern>
  <rect x="-400" width="720" height="132" fill="url(#wallpaper)"/>
  <rect x="314" width="12" height="156" fill="#7b4a31"/>
  <rect x="30" y="20" width="72" height="72" fill="#26305e"/>
  <path d="M86 29a11 11 0 1 0 9 17 10 10 0 0 1-9-17" fill="#fff3c4"/>
  <path d="M30 20h72v72H30zM66 20v72M30 56h72" fill="none" stroke="#fff8e8" stroke-width="4"/>
  <circle cx="158" cy="46" r="42" fill="#fff6cf" opacity="0.6"/>
  <path d="M158 56v72m-15 2h30" stroke="#5b3a29" stroke-width="5"/>
  <path d="M145 24h26l12 36h-50z" fill="#e2684f"/>
}

view Stairs() {
  <path d="M-400 132h690v24h32v24h32v24h32v24h32v24h32v24h32v24H-400z" fill="#2b2038"/>
  <rect x="-400" y="132" width="694" height="12" fill="#a86c43"/>
  for stair in 1..stair_count {
    <g transform="translate({258 + 32 * stair} {132 + 24 * stair})">
      <rect x="16" y="-54" width="4" height="54" fill="#7b4a31"/>
      <rect width="37" height="8" rx="2" fill="#a86c43"/>
    </g>
  }
  <path d="M302 97l174 130" stroke="#a86c43" stroke-width="8" stroke-linecap="round"/>

  // The letters that never made it are stored under the stairs.
  <text class="stored" x="176" y="250" rotate="-14 10 -6 18">"QZRW"</text>
  <rect x="166" y="244" width="132" height="56" rx="3" fill="#a07c52"/>
  <text class="label" x="232" y="279">"H to Z"</text>
  <path d="M84 300v-14a14 14 0 0 1 28 0v14z" fill="#120d1a"/>
  <path
    class="blinking"
    d="M94 288v2m8-2v2"
    stroke="#fff3c4"
    stroke-width="3.5"
    stroke-linecap="round"
  />
}

view Cat() {
  <g transform="translate(244 132)" fill="#33283f">
    <path
      class="tail"
      d="M-18-6q-30 2-24-34"
      fill="none"
      stroke="#33283f"
      stroke-width="8"
      stroke-linecap="round"
    />
    <path d="M-24 0q-6-40 20-52h18Q26-30 20 0z"/>
    <path d="M4-40q12 0 11 22-12-4-11-22" fill="#fff8e8"/>
    <g class="cat-head">
      <path d="M-12-66l-1-24 18 13zM28-66l2-24-19 13z"/>
      <ellipse cx="8" cy="-61" rx="22" ry="18"/>
      <g class="cat-eyes">
        for x in [1, 19] {
          <circle cx={x} cy="-63" r="5.5" fill="#ffdf55"/>
          <circle cx={x + 2} cy="-62" r="2.8"/>
        }
      </g>
      <path d="M7-56h7l-3.5 4z" fill="#ff9d9d"/>
    </g>
  </g>
}

view Door(flights: [Flight]) {
  <clipPath id="porthole"><circle r="40"/></clipPath>
  <g transform="translate(540 50)">
    <g class="leaf left">
      <Leaf flights={flights.filter(flight => flight.number % 2 == 0)}/>
      <circle cx="203" cy="140" r="7" fill="#ffc94a"/>
      <g class="notice" transform="rotate(-4 110 185)">
        <rect x="42" y="157" width="136" height="56" fill="#fbf3df"/>
        <text class="label" x="110" y="181">"BAND"</text>
        <text class="label" x="110" y="203">"PRACTICE"</text>
      </g>
    </g>
  </g>
  <g transform="translate(760 50)">
    <g class="leaf right">
      <Leaf flights={flights.filter(flight => flight.number % 2 == 1)}/>
      <circle cx="17" cy="140" r="7" fill="#ffc94a"/>
    </g>
  </g>
}

// A letter that isn't a note hits the inside of the porthole, and slides down it.
view Leaf(flights: [Flight]) {
  <rect x="1" width="218" height="247" fill="#b8433a"/>
  <path d="M30 18h160v110H30zM30 146h160v80H30z" fill="#a53932" stroke="#862c29" stroke-width="3"/>
  <g transform="translate(110 73)">
    <circle r="42" fill="#ffdf8a" stroke="#5e2020" stroke-width="7"/>
    <g clip-path="url(#porthole)">
      for flight in flights if note_of(flight.letter) is none {
        <text class="stuck" x={flight.number % 3 * 12 - 12} y="12">"{Char(flight.letter)}"</text>
      }
      <path d="M-44 10L10-44M-40 26L26-40" stroke="#fff" stroke-width="6" opacity="0.35"/>
    </g>
  </g>
}
