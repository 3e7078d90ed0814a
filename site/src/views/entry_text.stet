// What an entry of the chronicle says, wherever it's shown.
import ../entry { Entry, area_text, time_text }
import ../roster { PackId }
import ./commands
import ./swatch { Swatch }

// Choosing an entry looks back at its ground.
pub view EntryButton(entry: Entry) {
  <button class="plain choice" on.click={commands.choose(entry)}><EntryText entry={entry}/></button>
}

pub view EntryText(entry: Entry) {
  <span class="entry">
    <span class="time">"{time_text(entry.time)} "</span>
    <span>{entry.text()}</span>
    if entry.event is :dispute(rival, change, is_forged) {
      <span class="changes">
        <Change pack={entry.pack} patches={change.pack}/>
        <Change pack={rival} patches={change.rival}/>
        if is_forged { <YourForgery/> }
      </span>
    }
  </span>
}

view Change(pack: PackId, patches: Int) {
  " "
  <span><Swatch pack={pack}/>"{roster.name(pack)} {area_text(patches)}"</span>
}

pub view YourForgery() {
  " "
  <span class="forged">"Your forgery"</span>
}
