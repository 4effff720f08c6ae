// The interpreter, with something to say.

// Her mouth moves whenever `cue` changes.
pub view Aside(words: Str, cue: Int) {
  <div class="aside">
    <Portrait key={cue}/>
    <p class="bubble">{words}</p>
  </div>
}

view Portrait() {
  <svg class="interpreter" viewBox="0 0 100 100" role="img" aria-label="The interpreter">
    <circle class="backdrop" cx="50" cy="50" r="50"/>
    <path class="jacket" d="M 16 87 Q 22 72 50 70 Q 78 72 84 87 A 50 50 0 0 1 16 87"/>
    <path class="collar" d="M 39 71 L 50 92 L 61 71 Z"/>
    <circle class="hair" cx="50" cy="17" r="10"/>
    <ellipse class="hair" cx="50" cy="43" rx="23" ry="23"/>
    <path class="skin" d="M 31 46 Q 44 42 52 29 Q 58 41 69 46 Q 69 74 50 75 Q 31 74 31 46"/>
    <path class="features" d="M 37 51 q 4 3 8 0 M 55 51 q 4 3 8 0 M 50 53 l -2 6 h 3"/>
    <path class="mouth" d="M 43 64 q 7 3 14 -1 q -6 10 -14 1"/>
    <path class="headset" d="M 27 48 A 23 25 0 0 1 73 48 M 73 55 Q 73 68 63 68"/>
    <path class="earpieces" d="M 27 47 v 8 M 73 47 v 8 M 63 68 h 0.1"/>
  </svg>
}
