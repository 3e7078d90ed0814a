// The card for the wolf that's being followed. It shows all that the wolf judges a border by.
import icons { Icon }
import ../roster
import ../viewpoint
import ../sighting { Sighting }
import ./swatch { Swatch }

pub view WolfCard(seen: Sighting) {
  <section class="panel wolf" aria-label="The wolf that you're following">
    <header>
      <h2><Swatch pack={seen.pack}/>"A wolf of the {roster.name(seen.pack)} pack"</h2>
      <button
        class="icon ghost small"
        aria-label="Stop following"
        on.click={viewpoint.stop_following()}
      >
        <Icon name={icons.x}/>
      </button>
    </header>
    <p class="doing">{seen.doing()}</p>
    <dl>
      <Gauge label="Own scent" amount={seen.wolf.smell.own} full={500}/>
      <Gauge label="Strangers" amount={seen.wolf.smell.foreign} full={500}/>
      <Gauge label="Companions" amount={seen.wolf.companions} full={11}/>
    </dl>
    <p class="judgment {seen.wolf.verdict.name}">{seen.judgment()}</p>
  </section>
}

view Gauge(label: Str, amount: Size, full: Size) {
  <dt>{label}</dt>
  <dd class="gauge" aria-hidden="true">
    <span style.width="{min(amount * 100 / full, 100)}%"></span>
  </dd>
  <dd class="number">"{amount}"</dd>
}
