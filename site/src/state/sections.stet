// Which of the page's sections is showing.
import ./playback

pub table Section | label: Str {
  arrange         | "Arrange"
  compare         | "Compare and export"
}

pub var current = Section.arrange

pub fn show(chosen: Section) {
  playback.stop()
  @current = chosen
}
