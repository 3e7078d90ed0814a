// The bars along the bottom. One has the tools and the forest's pace, and the other has the clock
// and all that can be opened.
import icons { Icon }
import ../entry { time_text }
import ../hand { Tool }
import ../roster { PackId, pack_count }
import ../session
import ../viewpoint
import ./commands

pub view Toolbar() {
  <footer class="dock">
    <Hint/>
    <div class="bars">
      <Tools/>
      <div class="panel row clock-bar">
        <span class="clock" role="timer" aria-label="The forest's time">
          {time_text(session.report.now)}
        </span>
        <ChronicleButton/>
        <IconButton label="Look back" icon={icons.history} on.press={commands.look_back()}/>
        <IconButton label="The packs" icon={icons.list} on.press={commands.open(:standings)}/>
        <HelpButton/>
      </div>
    </div>
  </footer>
}

view Tools() {
  <div class="panel row toolbar">
    <div class="segmented" role="group" aria-label="Tool">
      for tool in Tool.all {
        <button aria-pressed={tool == session.hand.tool} on.click={session.take_up(tool)}>
          match tool {
            :look => <Icon name={icons.eye}/>
            :rain => <Icon name={icons.cloud_rain}/>
            :forge => <Icon name={icons.paw_print}/>
          }
          {tool.label}
        </button>
      }
    </div>
    <IconButton
      label="Pause"
      icon={icons.pause}
      is_on={session.is_paused}
      on.press={session.toggle_pause()}
    />
    <IconButton
      label="Fast forward"
      icon={icons.fast_forward}
      is_on={session.is_hurrying}
      on.press={session.toggle_hurry()}
    />
    <IconButton
      label="Start over on fresh snow"
      icon={icons.snowflake}
      on.press={session.start_over()}
    />
  </div>
}

pub view HelpButton() {
  <IconButton label="How the forest works" icon={icons.info} on.press={commands.open(:help)}/>
}

pub view ChronicleButton() {
  <IconButton label="The chronicle" icon={icons.scroll_text} on.press={commands.open(:chronicle)}/>
}

// A tool's hint shows until that tool has been used. Forge's own controls stay.
view Hint() {
  tool = session.hand.tool
  is_used = if tool == :look { viewpoint.has_looked } else { session.hand.used.has(tool) }

  if not is_used or tool == :forge {
    <div class="panel hint row">
      if not is_used { <p>{tool.hint}</p> }
      if tool == :forge {
        <div class="forging">
          <ScentChoice/>
          <TakeBackButton/>
        </div>
      }
    </div>
  }
}

view IconButton(label: Str, icon: icons.Drawing, is_on: Bool? = none, on.press) {
  <button
    class="icon ghost"
    aria-label={label}
    data-tip={label}
    aria-pressed={is_on}
    on.click={on.press()}
  >
    <Icon name={icon}/>
  </button>
}

view ScentChoice() {
  <select
    aria-label="Whose scent"
    value={session.hand.chosen_scent else -1}
    on.change={session.choose_scent(PackId.of(value))}
    on.keydown={commands.press_on_select(event)}
  >
    <option value="-1">"Nearest rival's scent"</option>
    for pack in 0..pack_count {
      <option value="{pack}">"{roster.name(pack)}'s scent"</option>
    }
  </select>
}

view TakeBackButton() {
  <button
    data-tip="Takes back a forgery that you've made in this pause"
    disabled={not session.can_take_back}
    on.click={session.take_back()}
  >
    <Icon name={icons.undo_2}/>
    "Take back"
  </button>
}
