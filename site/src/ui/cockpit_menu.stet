// What's done to a cockpit as a whole: renaming it, saving it to a file, and opening another.
import browser
import icons { Icon }
import json
import uploads
import widgets/dialog
import widgets/menus
import widgets/toasts
import ../catalog/example
import ../rules/cockpit { Cockpit }
import ../rules/names { Name }
import ../workshop
import ./form_dialog { NameDialog }

// A browser holds about 5 MB of cockpit, and indenting that for a file makes it several times
// larger.
const largest_file = 50_000_000

pub view CockpitMenu() {
  var is_renaming = false

  fn rename(name: Name) -> Text? { workshop.revise(parts => parts.name = name) }

  <div class="row files">
    <button class="small" on.click={save_file()}><Icon name={icons.download}/>"Save file"</button>
    <uploads.FileButton
      class="small"
      accept=".json"
      multiple={false}
      on.files={for file in value { open_file(file) }}
    >
      <Icon name={icons.folder_open}/>"Open file"
    </uploads.FileButton>
    <menus.Menu aria-label="More for this cockpit" class="small icon">
      view label() { <Icon name={icons.ellipsis}/> }
      <menus.MenuItem on.click={@is_renaming = true}>"Rename cockpit"</menus.MenuItem>
      <menus.MenuItem on.click={switch_to(Cockpit.empty(), "Start an empty cockpit?")}>
        "Start an empty cockpit"
      </menus.MenuItem>
      <menus.MenuItem on.click={switch_to(example.trainer(), "Open the example?")}>
        "Open the example"
      </menus.MenuItem>
    </menus.Menu>
  </div>
  if @is_renaming {
    <NameDialog
      title="Rename the cockpit"
      accept="Save"
      initial={workshop.parts.name}
      save={rename}
      on.close={@is_renaming = false}
    />
  }
}

pub fn save_file() {
  Files.download(File([json.pretty(json.encode(workshop.cockpit))], "{workshop.parts.name}.json"))
}

action open_file(file: File) {
  queue if running

  text = if Files.size(file) <= largest_file { await Files.read_text(file) } else { none }
  opened = json.try_decode<Cockpit>(text else "") else {
    toasts.show(
      "That isn't a cockpit file, or its wiring breaks a rule. Nothing was changed.",
      kind: :error,
    )
    return
  }

  switch_to(opened, "Open “{opened.parts.name}”?")
}

action switch_to(other: Cockpit, question: Text) {
  skip if running

  seen = copy workshop.cockpit
  detail = "It takes the place of “{seen.parts.name}”, with its record of what's soldered. Save that to a file first if you want to keep it."
  if await dialog.confirm(question, detail: detail, accept: "Replace", is_destructive: true) {
    workshop.replace_with(seen, other)
  }
}
