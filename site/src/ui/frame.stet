// What's round every screen.
import icons { Icon }
import widgets/tooltips

pub view Frame(children: view()) {
  <div class="shell">
    <header>
      <a class="brand" href="/"><Icon name={icons.plane}/>"Cockpit Wiring"</a>
    </header>
    children()
    <tooltips.Tooltips/>
  </div>
}
