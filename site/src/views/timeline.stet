// The panel for looking back, which takes the place of the news and the tools.
import ../atlas { Atlas, ticks_between_maps }
import ../entry { time_text }
import ../lookback
import ../session
import ./commands
import ./entry_text { EntryText }
import ./toolbar { ChronicleButton, HelpButton }

pub view Timeline(atlas: Atlas, time: Int) {
  <section class="panel timeline" class.on-top={lookback.is_panel_on_top} aria-label="Looking back">
    <header>
      <h2>"The forest at {time_text(time)}"</h2>
      <ChronicleButton/>
      <HelpButton/>
      <button class="primary" on.click={commands.back_to_now()}>"Back to now"</button>
    </header>
    <div class="span">
      <span>{time_text(atlas.oldest_time())}</span>
      <input
        id="timeline"
        type="range"
        aria-label="Time of the map"
        aria-valuetext={time_text(time)}
        min={atlas.oldest_time()}
        max={atlas.newest_time()}
        step={ticks_between_maps}
        value={time}
        on.input={lookback.turn_to(value)}
      />
      <span>{time_text(atlas.newest_time())}</span>
    </div>
    <p class="legend">"The thin lines are today's borders, at {time_text(session.report.now)}."</p>
    if lookback.entry is some(entry) { <EntryText entry={entry}/> }
  </section>
}
