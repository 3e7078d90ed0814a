// The bar along the bottom, with the viewer's tools.
import icons { Icon }
import ../hand { Tool }
import ../roster { PackId, pack_count }
import ../session

pub view Toolbar() {
  <footer class="dock">
    <div class="panel hint row">
      <p>{session.hand.tool.hint}</p>
      if session.hand.tool == :forge { <ScentChoice/> }
    </div>
    <div class="panel row toolbar">
      <div class="segmented" role="group" aria-label="Tool">
        for tool in Tool.all {
          <button aria-pressed={tool == session.hand.tool} on.click={session.take_up(tool)}>
            match tool {
              :look => <Icon name={icons.eye}/>
              :rain => <Icon name={icons.cloud_rain}/>
              :forge => <Icon name={icons.paw_print}/>
            }
            {tool.label}
          </button>
        }
      </div>
    </div>
  </footer>
}

view ScentChoice() {
  <select
    aria-label="Whose scent"
    value={session.hand.chosen_scent else -1}
    on.change={session.choose_scent(PackId.of(value))}
  >
    <option value="-1">"Nearest rival's scent"</option>
    for pack in 0..pack_count {
      <option value="{pack}">"{roster.name(pack)}'s scent"</option>
    }
  </select>
}
