// The words and buttons that lie over the tank.
import shading { Vec2 }
import widgets/shortcuts { KeyCaps }
import ./card { Card }
import ./gut { Flavor }
import ./report { Report }
import ./tour { Label }

table name_of(flavor: Flavor) -> Str {
  :copepod => "Copepods"
  :krill   => "Krill"
  :firefly => "Sea fireflies"
}

pub view Placard(report: Report, cards: [Card], edit food: Flavor) {
  <header>
    <hgroup>
      <h1>"One Long Stomach"</h1>
      <p>"A siphonophore is many bodies that share one gut."</p>
    </hgroup>
    <dl class="tally">
      <div><dt>"swallowed"</dt><dd>{report.swallowed.with_commas()}</dd></div>
      <div><dt>"in the gut"</dt><dd>{report.in_gut.with_commas()}</dd></div>
      <div><dt>"digested"</dt><dd>{report.digested.with_commas()}</dd></div>
    </dl>
    <Legend/>
  </header>
  <footer>
    <div class="advice">
      <p role="status">{report.advice.words}</p>
      <p class="keys"><KeyCaps keys="f"/>" feeds, and "<KeyCaps keys="p"/>" pinches or lets go."</p>
    </div>
    if not cards.is_empty() {
      <ul class="trips" aria-label="Followed food">
        for card in cards { <TripCard card={card}/> }
      </ul>
    }
    <div class="segmented" role="group" aria-label="Food">
      for flavor in Flavor.all {
        // A touch makes no click while another finger is down, and a key makes only a click.
        <button
          class="food-{flavor.name}"
          aria-pressed={@food == flavor}
          on.pointerdown={@food = flavor}
          on.click={@food = flavor}
        >
          {name_of(flavor)}
        </button>
      }
    </div>
  </footer>
}

// The key to the signs that signs.stet and tube.stet draw on the stem.
view Legend() {
  <ul class="legend" aria-label="Key">
    <li>
      <svg viewBox="-8 -8 16 16" role="img" aria-label="Arrowhead">
        <circle r="7" stroke="#2f9fd0"/>
        <path d="M-2 -3.5 L2.5 0 L-2 3.5" stroke="#ddd8ff"/>
      </svg>
      "To the hungrier side"
    </li>
    <li>
      <svg viewBox="-8 -8 16 16" role="img" aria-label="Violet wall">
        <circle r="7" stroke="#a45cf5" fill="#4a2496"/>
      </svg>
      "Strong hunger"
    </li>
    <li>
      <svg viewBox="-8 -8 16 16" role="img" aria-label="Red rays">
        for ray in 0..10 {
          <path d="M4 0 H8" stroke="#ff6a55" transform="rotate({ray * 36})"/>
        }
      </svg>
      "Waves met head-on"
    </li>
  </ul>
}

view TripCard(card: Card) {
  <li class="trip-{card.number}">
    <b>"{card.number}"</b>
    <strong class="food-{card.flavor.name}">{name_of(card.flavor)}</strong>
    <span>{card.squeezes.with_noun("squeeze", "squeezes")}</span>
    <p>{card.words()}</p>
  </li>
}

// `uv` runs from (0, 0) to (1, 1) across the window.
pub view TourLabel(label: Label, uv: Vec2) {
  <p
    class="tour-label"
    style.left="{F64(uv.x) * 100.0}%"
    style.top="{F64(uv.y) * 100.0}%"
    style.opacity="{F64(label.opacity)}"
  >
    <strong>{label.stop.name}</strong>
    <span>{label.stop.job}</span>
  </p>
}

pub view TripBadge(number: Int, uv: Vec2) {
  <b
    class="trip-badge trip-{number}"
    aria-hidden="true"
    style.left="{F64(uv.x) * 100.0}%"
    style.top="{F64(uv.y) * 100.0}%"
  >
    "{number}"
  </b>
}
