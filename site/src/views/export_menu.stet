// Downloads one layout, with its effort.
import browser
import icons { Icon }
import widgets/menus { Menu, MenuItem }
import ../rules/breakdown { breakdown_csv }
import ../rules/projects { NamedLayout }
import ../rules/report { report }
import ../state/workspace

pub view ExportMenu(saved: NamedLayout) {
  <Menu class="ghost" aria-label="Export {saved.name}">
    view label() { <Icon name={icons.download}/>"Export" }
    <MenuItem on.click={download_report(saved)}>"Report, as a web page"</MenuItem>
    <MenuItem on.click={download_breakdown(saved)}>"Breakdown, as a spreadsheet"</MenuItem>
  </Menu>
}

pub fn download_report(saved: NamedLayout) {
  text = report(workspace.workload, saved.name, saved.layout).text()
  Files.download(File([text], "{saved.name}.html"))
}

fn download_breakdown(saved: NamedLayout) {
  Files.download(File([breakdown_csv(workspace.workload, saved.layout)], "{saved.name}.csv"))
}
