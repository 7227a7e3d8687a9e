// The frame round every screen.
import icons { Icon }
import router
import ../state

pub view Layout(children: view()) {
  <div class="shell">
    <header>
      <a class="brand" href="/"><Icon name={icons.fence}/>"Aparte"</a>
      <nav>
        <Link to="/" section=""><Icon name={icons.tags}/>"Groups"</Link>
      </nav>
    </header>
    <main class="flow">
      if state.is_unreadable {
        <p class="alert danger" role="alert">
          "What was saved in this browser couldn't be read, so this is the sample herd."
        </p>
      }
      children()
    </main>
  </div>
}

view Link(to: Href, section: Str, children: view()) {
  <a href={to} aria-current={if (router.segments().first() else "") == section { "page" }}>
    children()
  </a>
}
