// The page's frame, and the address of each screen.
import icons { Icon }
import router
import widgets/toasts
import ./screens/priorities { Priorities }

view Layout(children: view()) {
  <div class="shell">
    <header>
      <a class="brand" href="/"><Icon name={icons.dam}/>"Dam Repair Priority Board"</a>
      <nav aria-label="Screens">
        <a href="/" aria-current={current("")}><Icon name={icons.list_ordered}/>"Priorities"</a>
      </nav>
    </header>
    <main class="flow">children()</main>
    <toasts.ToastList/>
  </div>
}

fn current(section: Str) -> Literal? {
  if (router.segments().first() else "") == section { "page" } else { none }
}

view Home() at "/" in Layout { <Priorities/> }

view NotFound() at else in Layout {
  <title>"Not found"</title>
  <div class="empty"><h1>"There's nothing here"</h1><a href="/">"Go to the priorities"</a></div>
}
