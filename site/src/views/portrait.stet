import ../art/cast { figures_of }
import ../rules/parade { Act }

// A small picture of an act. It takes its color from the team class of an element round it.
pub view Portrait(act: Act) {
  <svg class="portrait" viewBox="-20 -31 40 46" aria-hidden="true">
    <use class="figure" href="#art-{figures_of(act)[0].name}"/>
  </svg>
}
