// Finds a saved project that couldn't be read, so that the person can still save it to a file.
import page
import ../rules/projects { read_project }
import ./saving

pub var text: Text? = none

task find_text {
  restart on saving.is_unreadable

  @text = text_in(:unsent) else text_in(:local)
}

// The slot in saving.stet copies such a text to the second key at the next save.
fn text_in(area: page.StorageArea) -> Text? {
  if Storage.get(area, "project") is some(found) and read_project(found) is none { return found }
  Storage.get(area, "project.unread")
}
