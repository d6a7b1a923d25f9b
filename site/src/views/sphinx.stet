// The sphinx, who lies facing her wall. Her face follows the state of play.

pub table Mood | brows: Literal                                | mouth: Literal {
  calm         | "M-24 -15Q-15 -20 -6 -15M6 -15Q15 -20 24 -15" | "M-9 24Q0 28 9 24"
  pondering    | "M-24 -13Q-15 -16 -6 -13M6 -17Q15 -25 24 -18" | "M-7 26Q2 26 9 23"
  troubled     | "M-24 -13Q-14 -14 -6 -20M6 -20Q14 -14 24 -13" | "M-8 27Q0 22 8 27"
  delighted    | "M-24 -16Q-15 -22 -6 -17M6 -17Q15 -22 24 -16" | "M-12 22Q0 33 12 22"
}

pub view Sphinx(mood: Mood) {
  <svg class="sphinx" viewBox="0 0 400 260" role="img" aria-label="The sphinx looks {mood.name}">
    <ellipse cx="205" cy="246" rx="195" ry="11" fill="#0005"/>
    <Body/>
    <Wing/>
    <g transform="translate(135 78)">
      <Collar/>
      <g class="head" class.tilted={mood == :pondering}>
        <Headdress/>
        <Face mood={mood}/>
      </g>
    </g>
  </svg>
}

view Body() {
  <g class="tail">
    <path
      d="M358 228Q396 222 384 182Q379 165 385 154"
      fill="none"
      stroke="#c08f4c"
      stroke-width="7"
    />
    <path d="M384 160Q370 146 392 130Q400 152 384 160Z" fill="#7c5226"/>
  </g>
  <path d="M110 204L26 212Q6 214 6 230Q6 237 14 237H110Z" fill="#b9884a"/>
  <path
    d="M92 120Q70 180 96 244H338Q372 244 368 204Q362 156 304 158Q240 166 182 120Z"
    fill="#d6a760"
  />
  <path d="M150 244Q230 214 300 244Z" fill="#b9884a"/>
  <path
    class="limb"
    d="M340 176Q290 166 286 220H268Q248 222 248 238Q248 246 258 246H338Q360 244 365 222"
  />
  <path
    class="limb"
    d="M142 188Q140 212 120 214L52 219Q30 221 30 238Q30 247 40 247H172Q200 244 198 200"
  />
  <path class="crease" d="M44 234V246M56 233V246M18 226V236M261 235V245M272 234V245"/>
}

table Plumage | length: Int {
  lapis       | 150
  turquoise   | 108
  gilt        | 66
}

view Wing() {
  <g transform="translate(14 4)">
    for plumage in Plumage.all {
      for feather in 0..7 {
        reach = plumage.length * (14 + feather) / 20
        <path
          class="feather {plumage.name}"
          d="M0 -5L{reach - 16} -10Q{reach + 14} -8 {reach - 16} 9L0 6Z"
          transform="translate(178 {186 - feather * 4}) rotate({8 - feather * 7})"
        />
      }
    }
    <circle class="feather gilt" cx="180" cy="174" r="19"/>
  </g>
}

view Collar() {
  <path d="M-50 44A50 54 0 0 0 50 44Z" class="gilt"/>
  <g fill="none" stroke-width="7">
    <path d="M-43 44A43 47 0 0 0 43 44" stroke="#27458f" stroke-dasharray="5 2"/>
    <path d="M-34 44A34 37 0 0 0 34 44" stroke="#b04a32"/>
    <path d="M-25 44A25 27 0 0 0 25 44" stroke="#2a9d92" stroke-dasharray="5 2"/>
  </g>
}

view Headdress() {
  for side in [1, -1] {
    <g transform="scale({side} 1)">
      <path class="gilt" d="M-1 -60Q34 -60 46 -38L70 36Q60 50 44 52L42 88H24L20 40H-1Z"/>
      <path
        class="stripes"
        d="M10 -58L8 -30M27 -54L18 -28M42 -41L26 -22M49 -23L28 -12M54 -7L28 1M59 9L28 14M64 25L22 27M62 40L21 40M22 54H44M23 67H43M24 80H42"
      />
    </g>
  }
  <path d="M-15 30V52Q0 66 15 52V30Z" fill="#c4914f"/>
}

view Face(mood: Mood) {
  <path d="M-31 -28H31V4Q29 36 0 44Q-29 36 -31 4Z" fill="#e8bd7b"/>
  <path class="feather gilt" d="M-33 -24Q0 -33 33 -24V-32Q0 -41 -33 -32Z"/>
  <path class="feather turquoise" d="M0 -28Q-11 -46 -4 -53Q0 -57 4 -53Q11 -46 0 -28Z"/>
  for side in [1, -1] {
    <g transform="scale({side} 1)">
      <circle cx="19" cy="14" r="6" fill="#d9805a50"/>
      if mood == :delighted {
        <path class="kohl" d="M7 -3Q15 -11 23 -3L29 -5"/>
      } else {
        <g class="eye">
          <path d="M6 -3Q15 -13 24 -4Q15 3 6 -3Z" fill="#fffaf0"/>
          <circle cx={15 - 2 * side} cy="-4" r="4" fill="#1b1636"/>
          <path class="kohl" d="M6 -3Q15 -13 24 -4L30 -6"/>
        </g>
      }
    </g>
  }
  <path class="kohl" d={mood.brows}/>
  <path class="crease" d="M-2 0L-5 13Q0 17 5 13"/>
  <path class="mouth" d={mood.mouth}/>
}
