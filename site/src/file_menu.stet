// Saving the roadmap to a file, and replacing it with another.
import browser
import icons { Icon }
import json
import uploads { FileButton }
import widgets/dialog
import widgets/menus { Menu, MenuItem }
import widgets/toasts
import ./example
import ./plan
import ./roadmap { Roadmap }

pub view FileMenu() {
  <FileButton
    class="ghost icon"
    aria-label="Open a roadmap"
    data-tip="Open a roadmap"
    accept=".json"
    multiple={false}
    on.files={for file in value { open(file) }}
  >
    <Icon name={icons.folder_open}/>
  </FileButton>
  <Menu class="ghost icon" aria-label="More">
    view label() { <Icon name={icons.ellipsis}/> }
    <MenuItem on.click={download()}>"Download this roadmap"</MenuItem>
    <MenuItem on.click={Window.print()}>"Print"</MenuItem>
    <MenuItem on.click={start_blank()}>"Start a blank roadmap"</MenuItem>
    <MenuItem on.click={replace_with(example.in_quarter(plan.quarter))}>
      "Load the example"
    </MenuItem>
  </Menu>
}

pub fn start_blank() { replace_with(Roadmap { quarter: plan.quarter, teams: [] }) }

fn download() {
  name = "roadmap-{plan.year}-q{plan.quarter.number}.json"
  Files.download(File([json.pretty(json.encode(plan.saved))], name))
}

action open(file: File) {
  queue if running

  if await Files.read_text(file) is some(text) and Roadmap.parse(text) is some(found) {
    replace_with(found)
  } else {
    toasts.show("That file isn't a roadmap that this page can read.", kind: :error)
  }
}

action replace_with(other: Roadmap) {
  queue if running

  detail = "You can undo this until you leave the page, or change the roadmap in another tab. "
    + "To keep the roadmap, download it first."
  if not plan.has_own_work
      or await dialog.confirm("Replace this roadmap?", detail: detail, accept: "Replace") {
    plan.apply(:replace_all(other))
  }
}
