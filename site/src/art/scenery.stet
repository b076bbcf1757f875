// The drawings of the houses, trees and onlookers, for a `<use>` to show.
//
// Each fills a square 40 wide, centered on the origin. The style sheet sets their colors, so that
// they can change at dusk, and a roof or an awning is currentColor.

pub view SceneryDrawings() {
  <svg class="drawings" aria-hidden="true"><defs><Buildings/><Outdoors/></defs></svg>
}

view Buildings() {
  <g id="art-cottage">
    <path d="M-13 15V-2h26v17z" class="wall"/>
    <path d="M6-9v-8h4v8z" class="timber"/>
    <path d="m-16-1 6-12h20l6 12z" fill="currentColor"/>
    <path d="M-8 15V5h6v10z" class="timber"/>
    <path d="M3 4h6v6H3z" class="window"/>
  </g>
  <g id="art-townhouse">
    <path d="M-11 16V-8L0-18 11-8v24z" class="wall"/>
    <path
      d="M-14-6 0-19 14-6"
      fill="none"
      stroke="currentColor"
      stroke-width="4"
      stroke-linecap="round"
    />
    <path d="M-7-5h5v6h-5zM2-5h5v6H2zM-7 6h5v6h-5z" class="window"/>
    <path d="M2 16V6h5v10z" class="timber"/>
  </g>
  <g id="art-shop">
    <path d="M-15 16v-28h30v28z" class="wall"/>
    <path d="M-17-11v-4h34v4zM-15-2h30l2 7h-34z" fill="currentColor"/>
    <path d="M-9-2h4l-.7 7h-4.5zM-2-2h4l.3 7h-4.6zM5-2h4l1.2 7H5.7z" class="wall"/>
    <path d="M-11-9h5v5h-5zM-2.5-9h5v5h-5zM6-9h5v5H6zM-11 7H2v6h-13z" class="window"/>
    <path d="M5 16V7h6v9z" class="timber"/>
  </g>
}

view Outdoors() {
  <g id="art-oak">
    <path d="M-2 15V2h4v13z" class="timber"/>
    <path d="M-7 7a7.5 7.5 0 0 1-2-14 9 9 0 0 1 18 0A7.5 7.5 0 0 1 7 7z" class="leaves"/>
  </g>
  <g id="art-pines">
    <path d="M-7 12V6h3v6zM7 16v-5h3v5z" class="timber"/>
    <path d="m-15 7 5-10h-3l7.5-13L2-3h-3L4 7zM1 12l4-8H3l5.5-10L14 4h-2l4 8z" class="needles"/>
  </g>
  <g id="art-flowers">
    <path d="M-8 6v5m9-12v5m8 3v5" class="stems" stroke-width="1.4"/>
    <path d="M-8 5h0m9-7h0m8 8h0" stroke="currentColor" stroke-width="5" stroke-linecap="round"/>
  </g>
  <g id="art-onlooker">
    <path d="M-3.5 8V3a3.5 3.5 0 0 1 7 0v5z"/>
  </g>
  <g id="art-crowd">
    <use href="#art-onlooker" x="-10" y="-1" fill="currentColor"/>
    <use href="#art-onlooker" x="0" y="4" class="needles"/>
    <use href="#art-onlooker" x="10" y="-2" class="timber"/>
    <path d="m13 1 2-12" class="string" stroke-width=".8"/>
    <path d="M-10-4h0M10-5h0" stroke="#dfae88" stroke-width="6" stroke-linecap="round"/>
    <circle cy="1" r="3" fill="#a9765a"/>
    <ellipse cx="15" cy="-14" rx="3.3" ry="4" fill="currentColor"/>
  </g>
}
