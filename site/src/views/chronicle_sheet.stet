// A sheet that lists the chronicle's entries.
import widgets/dialog
import ../entry { Topic }
import ../roster { PackId, pack_count }
import ../session
import ./commands
import ./entry_text { EntryButton }
import ./heading { Heading }

const topics: List<Topic> =
  [Topic.everything, Topic.forgeries] + List.filled_by(pack_count, pack => Topic.pack(pack))

// This outlasts the sheet, so that the viewer can go through one topic's entries in turn.
var chosen = 0

pub view ChronicleSheet(on.close) {
  live topic = topics[@chosen]
  live entries = session.report.chronicle.filter(entry => entry.is_about(@topic))

  <dialog.Sheet side={:right} class="chronicle" aria-label="The chronicle" on.close={on.close()}>
    <Heading title="The chronicle" on.close={on.close()}/>
    <select aria-label="Show" value={edit @chosen} on.keydown={commands.press_on_select(event)}>
      for k, choice in topics key k { <option value="{k}">{label_of(choice)}</option> }
    </select>
    if @entries.is_empty() {
      <p class="empty">{excuse_for(@topic)}</p>
    } else {
      <ol tabindex="-1">
        for entry in @entries key (entry.pack, entry.began, entry.mark) {
          <li><EntryButton entry={entry}/></li>
        }
      </ol>
    }
  </dialog.Sheet>
}

fn label_of(topic: Topic) -> Str {
  match topic {
    :everything => "All entries"
    :forgeries => "My forgeries"
    :pack(pack) => roster.name(pack)
  }
}

fn excuse_for(topic: Topic) -> Text {
  match topic {
    :everything => "Nothing has been written yet."
    :forgeries => "No entry is about a forgery of yours."
    :pack(pack) => "No entry names {roster.name(pack)}."
  }
}
