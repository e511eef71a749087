// The frame round every screen.
import icons { Icon }
import router
import widgets/dialog
import widgets/toasts

pub view Layout(children: view()) {
  <div class="shell">
    <header>
      <a class="brand" href="/"><img src="/icon.svg" alt=""/>"Daily Book"</a>
      <nav>
        <a href="/" aria-current={if is_at("") { "page" }}>
          <Icon name={icons.sunrise}/>"Today"
        </a>
      </nav>
    </header>
    <main class="flow">children()</main>
    <toasts.ToastList/>
    <dialog.ConfirmDialog/>
  </div>
}

fn is_at(screen: Str) -> Bool { (router.segments().first() else "") == screen }
