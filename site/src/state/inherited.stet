// Earlier versions of the page saved in :local. What's there stands in until the first save.
import ../rules/projects { read_project }

var text: Text? = if Storage.get(:unsent, "project") is none {
  Storage.get(:local, "project")
} else {
  none
}

pub live project = read_project(@text else "")
pub live is_unreadable = @text is not none and @project is none
