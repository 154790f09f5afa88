import icons { Icon }
import ./views/desktop { VirtualDesktop }

view Page() {
  <div class="app">
    <header class="top-bar">
      <h1><Icon name={icons.panels_top_left}/>"Screen Arranger"</h1>
    </header>
    <main class="arranger">
      <div class="bench"><VirtualDesktop/></div>
    </main>
  </div>
}
