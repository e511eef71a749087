// The frame round every screen.
import icons { Drawing, Icon }
import router
import widgets/dialog
import widgets/toasts
import ./farm

pub view Layout(children: view()) {
  <div class="shell">
    <header>
      <a class="brand" href="/"><img src="/icon.svg" alt=""/>"Daily Book"</a>
      <nav>
        <NavLink to="/" icon={icons.sunrise} label="Today"/>
        <NavLink to="/feed" icon={icons.wheat} label="Feed"/>
        <NavLink to="/compare" icon={icons.chart_line} label="Compare"/>
        <NavLink to="/log" icon={icons.book_open} label="Log"/>
        <NavLink to="/flocks" icon={icons.warehouse} label="Flocks"/>
      </nav>
      <FlockPicker/>
    </header>
    <main class="flow">
      if farm.is_unreadable {
        <p class="alert danger">
          "The book that's saved in this browser can't be read. If you have a backup, restore it under Flocks."
        </p>
      }
      if farm.is_sample and router.segments().first() != "new" { <SampleBanner/> }
      children()
    </main>
    <toasts.ToastList/>
    <dialog.ConfirmDialog/>
  </div>
}

view FlockPicker() {
  <select aria-label="Flock" value={farm.flock_id} on.change={farm.choose_flock(value)}>
    for id in farm.book.newest_first() {
      <option value={id}>{farm.book.flocks[id].setup.name}</option>
    }
  </select>
}

view SampleBanner() {
  <aside class="sample-banner">
    <p><strong>"This is a sample farm."</strong> " Try anything you like, since it isn't saved."</p>
    <a class="button primary small" href="/new">"Start your own flock"</a>
  </aside>
}

view NavLink(to: Href, icon: Drawing, label: Str) {
  is_current = "/{router.segments().first() else ""}" == "{to}"

  <a href={to} aria-current={if is_current { "page" }}>
    <Icon name={icon}/>{label}
  </a>
}
