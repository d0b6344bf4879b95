// The top of the first screen: a taxi under Table Mountain, with the collector calling its route.

pub view Poster(destination: Str, children: view()) {
  <header class="poster">
    <div class="inside">
      <div class="words">children()</div>
      <svg
        viewBox="0 0 560 330"
        role="img"
        aria-label="A minibus taxi. Someone in the back row calls “Three from a hundred!”"
      >
        <Minibus/>
        <Bubble x={10} y={52} width={200} tail={190} color="#ffc629">"{destination}!"</Bubble>
        <Bubble x={286} y={34} width={266} tail={470} color="#f6f1e4">
          "Three from a hundred!"
        </Bubble>
      </svg>
    </div>
  </header>
}

view Bubble(x: Int, y: Int, width: Int, tail: Int, color: Literal, children: view()) {
  <rect x={x} y={y} width={width} height="48" rx="16" fill={color}/>
  <path d="M{tail - 24} {y + 46}h22l6 30z" fill={color}/>
  <text x={x + width / 2} y={y + 32}>children()</text>
}

view Minibus() {
  <ellipse cx="285" cy="320" rx="262" ry="9" fill="#0007"/>
  <g class="coachwork">
    <path
      d="M26 276v-38q0-16 14-26l22-14 48-62q10-14 30-14h370q26 0 28 26l4 128q0 16-16 16H42q-16 0-16-16z"
      fill="#f4f2ec"
    />
    <path
      d="M78 202l44-56q4-4 12-4h38v60zM274 142h76v60h-76zM358 142h76v60h-76zM442 142h68q10 0 11 10l2 50h-81z"
      fill="#27405e"
    />
    <path d="M184 140h80v144h-80z" fill="#1b2036"/>
    <Rider x={146} skin="#a9703f" hair="#2a1c14" shirt="#3d7fd9"/>
    <Rider x={312} skin="#d19a66" hair="#ef6f9f" shirt="#6bbf59"/>
    <Rider x={396} skin="#6f4426" hair="#f2b134" shirt="#f4f1ea"/>
    <Rider x={490} skin="#8d5524" hair="#1d1512" shirt="#e4572e"/>
    <path d="M478 196l-14-22" stroke="#8d5524" stroke-width="8" stroke-linecap="round"/>
    <rect x="446" y="158" width="28" height="15" rx="2" fill="#5b9bf0" stroke="#fff"/>
    <path d="M60 222h124v8H50zM264 222h276v8H264z" fill="#0a8a4f"/>
    <path d="M48 232h136v8H44zM264 232h277v8H264z" fill="#ffc629"/>
    <path d="M43 242h141v8H42zM264 242h277v8H264z" fill="#de3831"/>
    <path d="M26 238q0-12 10-20h10q-8 10-8 24H26z" fill="#ffd85e"/>
    <path d="M22 268h162v24H38q-16 0-16-16zM264 268h282v8q0 16-16 16H264z" fill="#c4c7d2"/>
    <rect x="72" y="186" width="12" height="22" rx="4" fill="#1b1d26"/>
    <Collector/>
  </g>
  for x in [116, 440] {
    <circle cx={x} cy="288" r="34" fill="#12141c"/>
    <circle cx={x} cy="288" r="17" fill="#c4c7d2"/>
    <circle cx={x} cy="288" r="5" fill="#6b7084"/>
  }
}

view Rider(x: Int, skin: Literal, hair: Literal, shirt: Literal) {
  <path d="M{x - 20} 202a20 16 0 0 1 40 0z" fill={shirt}/>
  <circle cx={x + 3} cy="168" r="14" fill={hair}/>
  <circle cx={x - 2} cy="174" r="12" fill={skin}/>
}

view Collector() {
  <path d="M224 236l-6 44M238 236l4 44" stroke="#3a5a96" stroke-width="13" stroke-linecap="round"/>
  <path
    d="M232 186l22-16 4-28M210 188l-20 4-2-18"
    stroke="#7a4a28"
    stroke-width="9"
    stroke-linecap="round"
    stroke-linejoin="round"
    fill="none"
  />
  <path d="M204 184q14-12 32-6l10 60h-30z" fill="#ffc629"/>
  <circle cx="212" cy="162" r="15" fill="#7a4a28"/>
  <path d="M186 158l12-4a15 15 0 0 1 29 4z" fill="#de3831"/>
}
