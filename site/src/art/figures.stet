// The drawings of the bands and floats, for a `<use>` to show.
//
// Each stands on a square 40 wide, centered on the origin, and faces right. It takes its outline
// from the element that uses it, and wears its parade's color as currentColor.

pub view FigureDrawings() {
  <svg class="drawings" aria-hidden="true"><defs><Bands/><Floats/><Processions/></defs></svg>
}

view Bands() {
  <g id="art-marcher">
    <path d="M-2 3-4.5 11h3M2 3l2 8h3" fill="none" stroke-width="2.4"/>
    <path d="M-5.5 4v-9a5.5 4.5 0 0 1 11 0v9z" fill="currentColor"/>
    <path d="m-3.5-7 7 9.5" fill="none" stroke="#fffaf0" stroke-width="1.6"/>
    <circle cy="-12" r="4.6" fill="#e9b48a"/>
    <path d="m-4.6-14-.8-8h10l-.6 6.5 3 1.5z" fill="currentColor"/>
    <ellipse cx="1" cy="-24.5" rx="2" ry="3" fill="#fffaf0"/>
    <circle cx="2" cy="-11.8" r=".8" fill="#2b2440" stroke="none"/>
  </g>

  <g id="art-major">
    <use href="#art-marcher" x="-3"/>
    <rect x="-8.5" y="-28" width="10.5" height="14" rx="4.5" fill="#2b2440"/>
    <path d="m0-4 8-3M6 4l6-24" fill="none" stroke-width="2"/>
    <circle cx="12.3" cy="-21.5" r="3.2" fill="#ffd34e"/>
  </g>
  <g id="art-trumpet">
    <use href="#art-marcher" x="-5"/>
    <path d="m-1-11 11-2.5 6-6 2 12.5-7.5-3.5L-1-8.5z" fill="#ffd34e"/>
    <path d="m-3-4 7-4" fill="none" stroke-width="2"/>
  </g>
  <g id="art-tuba">
    <use href="#art-marcher" x="-5"/>
    <path d="M0-5a6 6 0 0 0 12 3c0-6 1-12 6-17H2c4 4 4 9 4 13z" fill="#ffd34e"/>
    <ellipse cx="10" cy="-19" rx="8" ry="3" fill="#c98a1b"/>
  </g>
  <g id="art-snare">
    <use href="#art-marcher" x="-5"/>
    <path d="M0-3v8c2 3 12 3 14 0v-8z" fill="#f0625a"/>
    <ellipse cx="7" cy="-3" rx="7" ry="2.6" fill="#fffaf0"/>
    <path d="m-2-5 5-3 9-6" fill="none" stroke-width="1.7"/>
  </g>
  <g id="art-bass_drum">
    <use href="#art-marcher" x="-7"/>
    <circle cx="7" cy="-3" r="10" fill="#f0625a"/>
    <circle cx="7" cy="-3" r="7" fill="#fffaf0"/>
    <path d="m-5-4 5 2 6-2" fill="none" stroke-width="1.7"/>
    <circle cx="7.5" cy="-4.3" r="2" fill="currentColor"/>
  </g>
  <g id="art-flag">
    <path d="M12-28c-6-3-10 3-17 0s-9 0-11 1v11c2-1 4-4 11-1s11-3 17 0z" fill="#fffaf0"/>
    <path
      d="M12-24.5c-6-3-10 3-17 0s-9 0-11 1v4c2-1 4-4 11-1s11-3 17 0z"
      fill="#f0625a"
      stroke="none"
    />
    <use href="#art-marcher" transform="translate(1 2) scale(.85)"/>
    <path d="M12-29V7M3-2l9-2" fill="none" stroke-width="1.8"/>
  </g>
}

view Floats() {
  <g id="art-cart">
    <rect x="-16" y="3" width="32" height="6.5" rx="2.5" fill="currentColor"/>
    <circle cx="-9" cy="10" r="3" fill="#fffaf0"/>
    <circle cx="9" cy="10" r="3" fill="#fffaf0"/>
  </g>
  <g id="art-cake">
    <path d="M0-18v-5" fill="none" stroke-width="2"/>
    <path d="M0-30c3 3.5 3 6 0 6s-3-2.5 0-6z" fill="#ffd34e"/>
    <rect x="-8" y="-18" width="16" height="10" rx="2.5" fill="#f79ac0"/>
    <rect x="-13" y="-8" width="26" height="12" rx="2.5" fill="#f79ac0"/>
    <path
      d="M-8-16q0-2 2-2H6q2 0 2 2c-1 4-4 4-5.3 1-1.4 3-4 3-5.4 0C-4-12-7-12-8-16zM-13-6q0-2 2-2h22q2 0 2 2c-1 5-5 5-6.5 1C5-1 1.5-1 0-5c-1.5 4-5 4-6.5 0C-8-1-12-1-13-6z"
      fill="#fffaf0"
    />
    <use href="#art-cart"/>
  </g>
  <g id="art-balloon">
    <path d="m-5-7 2 7m8-7L3 0" fill="none"/>
    <path d="M-5-6c-12-10-8-24 5-24S17-16 5-6z" fill="#f0625a"/>
    <path d="M-2-6c-5-10-4-24 2-24S7-16 2-6z" fill="#fffaf0"/>
    <path d="M-5-1H5L4 4h-8z" fill="#c98a4b"/>
    <use href="#art-cart"/>
  </g>
  <g id="art-elephant">
    <path d="M-15-6c-2 2-3 4-2 7" fill="none"/>
    <path d="M-15-5c0-13 22-14 24-2v18H3V5H-8v6h-7z" fill="#b9b4d0"/>
    <path d="M-10-14q5-2 10 0V-2q-5 3-10 0z" fill="currentColor"/>
    <path d="M2-13c2-8 13-7 13 2 3-1 2-6 1-9l3.5-1c3 7 1 16-7 17C5-2 0-6 2-13z" fill="#b9b4d0"/>
    <path d="M6-15c-8-3-9 11-2 11 2 0 3-3 3-5" fill="#e8bcd2"/>
    <circle cx="11" cy="-12" r="1" fill="#2b2440" stroke="none"/>
  </g>
  <g id="art-rocket">
    <path d="m-6-9-7 8v5l8-4zM6-9l7 8v5L5 0z" fill="#f0625a"/>
    <path d="M-5 3C-10-10-8-22 0-30 8-22 10-10 5 3z" fill="#fffaf0"/>
    <path d="M-5.7-21Q-4-26 0-30q4 4 5.7 9z" fill="#f0625a"/>
    <circle cy="-12" r="3.6" fill="#8fd6f2"/>
    <use href="#art-cart"/>
  </g>
  <g id="art-whale">
    <path d="M6-15v-5c0-5-6-6-7-2m7 2c0-5 6-6 7-2" fill="none" stroke="#2f9fd6" stroke-width="2"/>
    <path
      d="M16-2C16-19-4-17-6-6c-1 2-5 1-5-5 3-1 4-4 4-7-3 0-5 1-6 3-1-2-3-3-6-3 0 3 1 6 4 7C-16 0-10 4-2 4h13c3 0 5-2 5-6z"
      fill="#7cc4ec"
    />
    <path d="M16-2c-3 2-7 2-9 0" fill="none"/>
    <circle cx="7" cy="-6.5" r="1.2" fill="#2b2440" stroke="none"/>
    <use href="#art-cart"/>
  </g>
  <g id="art-castle">
    <path d="M-8 4v-17h3.5v3h3v-3h3v3h3v-3H8V4z" fill="#f3e6f7"/>
    <path d="M-14 4v-19h7V4zM7 4v-19h7V4z" fill="#fffaf0"/>
    <path d="m-16-15 5.5-12L-5-15zM5-15l5.5-12L16-15z" fill="#b07be0"/>
    <path d="M-3 4v-6a3 3 0 0 1 6 0v6z" fill="#2b2440"/>
    <use href="#art-cart"/>
  </g>
}

// These floats take up several squares.
view Processions() {
  <g id="art-duck">
    <path d="m12-16 7 2-7 3z" fill="#ff8a3c"/>
    <path
      d="M-16-11c5 4 11 4 17 2-7-14 13-18 12-4 0 2-1 3-2 5 6 5 2 12-4 12H-6c-7 0-10-8-10-15z"
      fill="#ffe15c"
    />
    <path d="M-8-3c3 4 9 4 11-1" fill="none"/>
    <circle cx="8" cy="-15.5" r="1.2" fill="#2b2440" stroke="none"/>
    <use href="#art-cart"/>
  </g>
  <g id="art-duckling">
    <path d="m5-7 4 1.3L5-4z" fill="#ff8a3c"/>
    <path d="M-8-4c3 2 5 2 8 1-4-8 7-10 6-2L5-2c3 3 1 6-2 6h-6c-3 0-5-4-5-8z" fill="#ffe15c"/>
    <circle cx="3.2" cy="-6.5" r=".8" fill="#2b2440" stroke="none"/>
  </g>
  <g id="art-ducklings">
    <use href="#art-duckling" x="-8"/>
    <use href="#art-duckling" x="8"/>
    <use href="#art-cart"/>
  </g>
  <g id="art-engine">
    <circle cx="5" cy="-24" r="3.5" fill="#fff"/>
    <path d="m7-8-1.5-9h8L12-8z" fill="#2b2440"/>
    <rect x="-5" y="-9" width="21" height="13" rx="4.5" fill="#f0625a"/>
    <path d="M-15 4v-20h12V4z" fill="#f0625a"/>
    <path d="M-17-16h16v-3h-16z" fill="#2b2440"/>
    <path d="M-12-13h6v6h-6z" fill="#fffaf0"/>
    <use href="#art-cart"/>
  </g>
  <g id="art-carriage">
    <path d="M-14 4v-18h28V4z" fill="#f0625a"/>
    <path d="M-16-14q16-7 32 0z" fill="#2b2440"/>
    <path d="M-11-10h6v7h-6zM-3-10h6v7h-6zM5-10h6v7H5z" fill="#fffaf0"/>
    <use href="#art-cart"/>
  </g>
  <g id="art-dragon_legs">
    <path d="m-6-1-2 12h3M3-1l2 12h3" fill="none" stroke-width="2.4"/>
  </g>
  <g id="art-dragon_head">
    <use href="#art-dragon_legs"/>
    <path d="m-5-17-7-10 12 8zM-11-12l-7-3 3 7-4 4 8 1z" fill="#ffd34e"/>
    <path
      d="M-13-6c0-16 16-16 20-8l9-1c3 1 3 7 0 8L4-5l11 3c0 5-8 5-16 5-8 0-12-3-12-9z"
      fill="#f0625a"
    />
    <path d="m9-6 2 3 2-3.5" fill="#fff"/>
    <circle cy="-12" r="3.2" fill="#fff"/>
    <circle cx="1" cy="-12" r="1.2" fill="#2b2440" stroke="none"/>
  </g>
  <g id="art-dragon_body">
    <use href="#art-dragon_legs"/>
    <path d="m-14-11 0-9 7 4 3-8 4 6 5-6 2 8 7-3 0 8z" fill="#ffd34e"/>
    <path d="M-19-4c4-17 34-17 38 0 0 6-6 7-9 3-4-3-16-3-20 0-3 4-9 3-9-3z" fill="#f0625a"/>
    <path d="M-7-11q-3 3 0 6M1-12q-3 3 0 6m8-5q-3 3 0 6" fill="none" stroke="#ffd34e"/>
  </g>
  <g id="art-dragon_tail">
    <use href="#art-dragon_legs" x="4"/>
    <path d="m-12-14-6-9 6 1 3-6 2 13z" fill="#ffd34e"/>
    <path d="M-11-18c5 10 13 4 22 6 10 2 10 14 0 14C-2 2-13-3-11-18z" fill="#f0625a"/>
    <path d="M2-8q-3 3 0 6m8-6q-3 3 0 6" fill="none" stroke="#ffd34e"/>
  </g>
}
