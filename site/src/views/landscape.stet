// Hills, trees and a mast, which rise behind whatever is above this view. The mast stands at the
// road's stronger end.

pub view Landscape() {
  <div class="landscape" aria-hidden="true">
    <svg class="hills" viewBox="0 0 800 120" preserveAspectRatio="none">
      <path class="far" d="M0 60 Q110 -10 240 45 T500 35 T800 10 V120 H0Z"/>
      <path class="near" d="M0 70 Q150 115 330 85 T620 75 T800 60 V120 H0Z"/>
    </svg>
    <svg class="trees" viewBox="0 0 90 60">
      <path d="M18 14 6 52h10v8h4v-8h10ZM46 0 31 50h13v10h4V50h13ZM72 24 62 54h8v6h4v-6h8Z"/>
    </svg>
    <svg class="mast" viewBox="0 0 80 170">
      <path d="M26 170 38 34h4l12 136M27 155l24-20-20-20 16-20-12-18 9-18M33 34v16M47 34v16M40 34V22"/>
      <circle cx="40" cy="20" r="3"/>
      <path class="waves" d="M30 12q-6 8 0 16M50 12q6 8 0 16M21 5q-11 15 0 30M59 5q11 15 0 30"/>
    </svg>
  </div>
}
