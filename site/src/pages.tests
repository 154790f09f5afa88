// Helpers for the page tests.
import json
import test_tabs { BrowserTab, css, open_blank_tab }
import ./rules/fixtures { small_layout, small_workload }
import ./rules/projects { NamedLayout, Project }

pub fn open_project(project: Project) -> BrowserTab {
  tab = open_blank_tab()
  tab.resize(1440, 900)
  tab.visit("/")
  tab.store(:local, "project", json.encode(project))
  tab.reload()
  tab
}

// The screen and the calls that rules/fixtures.tests describes.
pub fn small_project() -> Project {
  Project {
    workload: small_workload(),
    layouts: [NamedLayout { name: "Small", layout: small_layout() }],
  }
}

pub fn open_small() -> BrowserTab { open_project(small_project()) }

pub fn blocks_in(tab: BrowserTab, pane: Int) -> List<Text> {
  tab.texts(css("#pane-{pane} .block-name"))
}

pub fn tabs_in(tab: BrowserTab, pane: Int) -> List<Text> {
  tab.texts(css("#pane-{pane} .tab-name"))
}

pub fn effort_shown(tab: BrowserTab) -> Text { tab.texts(css("#effort")).join("") }
