// The things that stand in the drawings. Each is measured in centimeters, with its foot at the
// origin, so the water comes as high on it as it would in life.

pub view Person(x: Int = 0) {
  <g transform="translate({x} 0)">
    <path class="limbs" d="M-8 -3V-50M8 -3V-50M-17 -126L-24 -80M17 -126L24 -80"/>
    <path fill="#2f7d6b" d="M-16 -92H16L18 -44H-18Z"/>
    <path fill="#e9853b" d="M-20 -130Q0 -140 20 -130L16 -90H-16Z"/>
    <circle class="skin" cy="-148" r="12"/>
    <path fill="#2a211c" d="M-12 -149A12 12 0 0 1 12 -149Q0 -157 -12 -149Z"/>
  </g>
}

pub view Woman(x: Int) {
  <g transform="translate({x} 0)">
    <path class="limbs" d="M-6 -3V-16M6 -3V-16M-15 -116L-21 -76"/>
    <path fill="#c93b4e" d="M-20 -10L-15 -122Q-17 -153 0 -153Q17 -153 16 -122L21 -10Z"/>
    <path fill="none" stroke="#f4c04e" stroke-width="4" d="M-19 -14H20M15 -122Q4 -86 -17 -76"/>
    <circle class="skin" cx="-2" cy="-136" r="10"/>
  </g>
}

pub view Cow(x: Int) {
  <g transform="translate({x} 0)">
    <path
      fill="none"
      stroke="#d9c7a8"
      stroke-width="9"
      stroke-linecap="round"
      d="M-40 -4V-56M-26 -4V-56M22 -4V-56M34 -4V-56"
    />
    <path
      fill="none"
      stroke="#8b6f4e"
      stroke-width="3"
      stroke-linecap="round"
      d="M-47 -92Q-58 -76 -54 -44M50 -108Q44 -120 50 -128M60 -108Q66 -118 62 -127"
    />
    <path
      fill="#f1e4cb"
      d="M-48 -84Q-48 -100 -28 -99H8Q18 -118 32 -100L50 -110Q64 -112 68 -98L76 -78Q72 -68 62 -74L52 -82Q48 -50 30 -48H-34Q-50 -52 -48 -84Z"
    />
    <path fill="#b9834f" d="M-30 -99H-2Q2 -78 -14 -74Q-32 -76 -30 -99Z"/>
    <circle fill="#2a211c" cx="61" cy="-96" r="2.2"/>
  </g>
}

pub view Rice(x: Int) {
  <path
    transform="translate({x} 0)"
    fill="none"
    stroke="#5f9e2f"
    stroke-width="3"
    stroke-linecap="round"
    d="M0 0V-40M0 0Q-2 -24 -12 -33M0 0Q2 -24 12 -33"
  />
}

pub view Palm(x: Int) {
  <g transform="translate({x} 0)">
    <path fill="none" stroke="#7c5a3a" stroke-width="11" d="M0 0Q14 -120 -2 -240"/>
    <g transform="translate(-2 -240)">
      for angle in [-165, -125, -85, -50, -15, 20, 160] {
        <path transform="rotate({angle})" fill="#3f8445" d="M0 0Q38 -22 78 2Q38 6 0 0Z"/>
      }
      <circle fill="#9a7a2e" cx="-5" cy="8" r="7"/>
      <circle fill="#b08d38" cx="7" cy="9" r="7"/>
    </g>
  </g>
}

pub view StrawStack(x: Int) {
  <g transform="translate({x} 0)">
    <path stroke="#7c5a3a" stroke-width="4" d="M0 -140V-178"/>
    <path fill="#e0b44f" d="M-46 0Q-60 -100 0 -156Q60 -100 46 0Z"/>
    <path
      fill="none"
      stroke="#b98c2e"
      stroke-width="2.5"
      d="M-47 -50Q0 -34 47 -50M-35 -102Q0 -88 35 -102"
    />
  </g>
}

pub view House() {
  <path fill="#c9a26b" d="M-88 0V-180H88V0Z"/>
  for x in -76..88 by 19 { <path stroke="#ad8650" stroke-width="2" d="M{x} 0V-180"/> }
  <path fill="#4a3524" d="M-66 0V-166H0V0Z"/>
  <path class="window" d="M26 -86V-136H68V-86Z"/>
  <path stroke="#4a3524" stroke-width="3" d="M40 -86V-136M54 -86V-136"/>
  <path fill="#8a9ba3" d="M-106 -174L-62 -240H62L106 -174Z"/>
  for rib in -4..=4 {
    <path stroke="#6f818a" stroke-width="2" d="M{rib * 21} -174L{rib * 13} -240"/>
  }
  <path fill="#efdfb9" d="M28 0Q20 -36 36 -46L32 -56H52L48 -46Q64 -36 56 0Z"/>
}
