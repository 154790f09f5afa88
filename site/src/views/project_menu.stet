// Moves the whole project to and from a file, or starts another.
import browser
import icons { Icon }
import json
import uploads
import widgets/dialog
import widgets/menus { Menu, MenuItem }
import widgets/toasts
import ../rules/projects { Project, read_project }
import ../rules/sample { sample_project }
import ../state/edits
import ../state/unreadable
import ../state/workspace

pub view ProjectMenu() {
  <uploads.FileButton
    class="ghost"
    accept=".json"
    multiple={false}
    on.files={for file in value { open_file(file) }}
  >
    "Open a file"
  </uploads.FileButton>
  <Menu class="ghost">
    view label() { "Project"<Icon name={icons.chevron_down}/> }
    <MenuItem on.click={save_file()}>"Save to a file"</MenuItem>
    if unreadable.text is some(text) {
      <MenuItem on.click={Files.download(File([text], "unreadable-project.json"))}>
        "Save the unreadable project"
      </MenuItem>
    }
    <MenuItem on.click={await offer(Project.blank(), "an empty one")}>
      "Start an empty project…"
    </MenuItem>
    <MenuItem on.click={await offer(sample_project(), "the sample")}>"Load the sample…"</MenuItem>
  </Menu>
}

fn save_file() {
  Files.download(File([json.encode(workspace.project)], "screen-arranger.json"))
}

action open_file(file: File) {
  queue if running

  text = await Files.read_text(file) else ""
  match read_project(text) {
    some(project) => await offer(project, "the one in the file")
    none => toasts.show("That isn’t a project file from this page, or it’s damaged.", kind: :error)
  }
}

// Undo is lost at a reload, so the person is always asked first.
fn offer(project: Project, description: Str) {
  detail =
    "This replaces all your blocks, calls and layouts. To keep them, save them to a file first."
  if await dialog.confirm(
    "Replace this project with {description}?",
    detail: detail,
    accept: "Replace",
    is_destructive: true,
  ) {
    edits.replace_project(project)
  }
}
