// The bar under the picture.
import icons { Drawing, Icon }
import widgets/dialog
import ./controls { Tool }
import ./narrator { Report }
import ./rules/paper { Dye }

// Its children are the hint, which only a wide window lays over the picture.
pub view Toolbar(report: Report, children: view()) {
  <footer class="bar">
    <div class="captions">
      children()
      <h1>"Paper of Many Colors"</h1>
      <p class="story">{report.story}</p>
      <p class="tally muted">{report.tally()}</p>
    </div>
    <div class="buttons">
      <div class="segmented" role="group" aria-label="Tool">
        for tool in Tool.all {
          <button aria-pressed={controls.tool == tool} on.click={controls.choose_tool(tool)}>
            <Icon name={icon_of(tool)}/>{tool.label}
          </button>
        }
      </div>
      <Swatches/>
      <div class="switches" role="group" aria-label="Settings">
        <Switch
          label="Cut the nest open"
          icon={icons.scissors}
          is_on={controls.is_cut_open}
          on.flip={controls.toggle_cut()}
        />
        <Switch
          label="Show the way in"
          icon={icons.route}
          is_on={controls.shows_passage}
          on.flip={controls.toggle_passage()}
        />
        <Switch
          label="Keep the paper coming"
          icon={icons.layers}
          is_on={controls.is_paper_switch_on}
          on.flip={controls.toggle_paper_switch()}
        />
        <Switch
          label="Fast forward"
          icon={icons.fast_forward}
          is_on={controls.is_fast}
          on.flip={controls.toggle_speed()}
        />
        <Switch
          label="Pause"
          icon={icons.pause}
          is_on={controls.is_paused}
          on.flip={controls.toggle_pause()}
        />
        <button
          class="ghost icon"
          aria-label="Start again"
          data-tip="Start again"
          on.click={ask_to_start_again()}
        >
          <Icon name={icons.rotate_ccw}/>
        </button>
        <button class="ghost to-shelf" aria-label="Shelf" on.click={controls.ask_for_shelf()}>
          <Icon name={icons.library}/><span>"Shelf"</span>
        </button>
      </div>
    </div>
  </footer>
}

action ask_to_start_again() {
  skip if running

  detail = "The nests, the rafters and the paper will all be taken down."
  if await dialog.confirm(
    "Start again?",
    detail: detail,
    accept: "Empty the attic",
    is_destructive: true,
  ) {
    controls.start_again()
  }
}

fn icon_of(tool: Tool) -> Drawing {
  match tool {
    :draft => icons.wind
    :paper => icons.sticky_note
    :rafter => icons.pencil_ruler
    :lens => icons.search
  }
}

view Swatches() {
  <div class="swatches" role="group" aria-label="Color of paper">
    for dye in Dye.all {
      <button
        class="plain swatch"
        aria-label="{dye.label} paper"
        aria-pressed={controls.tool == :paper and controls.dye == dye}
        style.background-color="rgb({dye.hex >> 16} {(dye.hex >> 8) & 255} {dye.hex & 255})"
        on.click={controls.choose_dye(dye)}
      ></button>
    }
  </div>
}

view Switch(label: Str, icon: Drawing, is_on: Bool, on.flip) {
  <button
    class="ghost icon"
    aria-label={label}
    data-tip={label}
    aria-pressed={is_on}
    on.click={on.flip()}
  >
    <Icon name={icon}/>
  </button>
}
