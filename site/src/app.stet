import icons { Icon }
import widgets/tooltips
import ./views/call_list { CallList }
import ./views/desktop { VirtualDesktop }
import ./views/effort_panel { EffortPanel }

view Page() {
  <div class="app">
    <header class="top-bar">
      <h1><Icon name={icons.panels_top_left}/>"Screen Arranger"</h1>
    </header>
    <main class="arranger">
      <div class="calls"><CallList/></div>
      <div class="bench"><VirtualDesktop/></div>
      <div class="results"><EffortPanel/></div>
    </main>
    <tooltips.Tooltips/>
  </div>
}
