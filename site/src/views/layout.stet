import icons { Icon }
import router
import widgets/toasts
import ../shortlist

pub view Layout(children: view()) {
  <header class="masthead">
    <div class="sheet">
      <a class="title" href="/"><Icon name={icons.umbrella}/>"Wet Weather Venue Register"</a>
      <nav>
        <a href="/" aria-current={if router.segments().is_empty() { "page" }}>
          "Venues"
        </a>
        <a href="/shortlist" aria-current={if router.segments() == ["shortlist"] { "page" }}>
          "Shortlist ({shortlist.venues.size})"
        </a>
      </nav>
    </div>
  </header>
  <main class="sheet">children()</main>
  <footer class="sheet">
    <p>
      "A venue passes when every stage has a big enough covered space that isn’t being reset at the time. "
      "Every venue in this register is made up."
    </p>
  </footer>
  <toasts.ToastList/>
}

pub view NotFound() {
  <title>"No such entry"</title>
  <h1>"No such entry"</h1>
  <p><a href="/">"Go to the register"</a></p>
}
