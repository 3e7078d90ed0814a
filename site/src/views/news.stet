// The title, the census and the disputes of the moment.
import icons { Icon }
import ../herd { deer_count }
import ../lookback
import ../roster { pack_count }
import ../session
import ../viewpoint
import ./entry_text { EntryButton, YourForgery }
import ./swatch { Swatch }

pub view News() {
  var is_open = true

  <header class="panel news" class.folded={not @is_open} hidden={lookback.is_open}>
    <div class="title">
      <h1>"Borders Written in Scent"</h1>
      <button
        class="icon ghost small"
        aria-label={if @is_open { "Fold the news" } else { "Open the news" }}
        aria-expanded={@is_open}
        on.click={@is_open = not @is_open}
      >
        <Icon name={if @is_open { icons.chevron_up } else { icons.chevron_down }}/>
      </button>
    </div>
    if @is_open { <Bulletin/> }
  </header>
}

view Bulletin() {
  <p class="census">
    if session.report.wolves == 0 {
      "The wolves are finding their borders…"
    } else {
      "{session.report.wolves} wolves in {pack_count} packs. "
      "{session.report.deer_between}% of {deer_count.with_commas()} deer keep between them."
    }
  </p>
  <div class="latest" role="status">
    if session.report.news is some(entry) { <EntryButton entry={entry}/> }
  </div>
  <ul aria-label="Disputes">
    for headline in session.report.headlines {
      <li>
        <button class="plain" on.click={viewpoint.follow(:one_of(headline.pack))}>
          <Swatch pack={headline.pack}/><span>{headline.text}</span>
          if headline.is_forged { <YourForgery/> }
        </button>
      </li>
    }
  </ul>
}
