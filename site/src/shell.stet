// The masthead and the navigation, around every screen that needs an account.
import icons { Icon }
import router
import widgets/dialog
import widgets/toasts
import widgets/tooltips
import ../../src/account
import ../../src/households
import ./layout { Layout }

pub view Shell(children: view()) in Layout {
  live me = await Server.account.me()

  task live { await Server.follow_changes() }

  <div class="shell">
    <header>
      <a class="brand" href="/"><Icon name={icons.signpost}/>"Same Street"</a>
      <nav>
        if @me.role is :resident {
          <a href="/tips" aria-current={current("tips")}><Icon name={icons.mail}/>"Your tips"</a>
          <a href="/new-tip" aria-current={current("new-tip")}>
            <Icon name={icons.pen_line}/>"Send a tip"
          </a>
        } else {
          <a href="/incidents" aria-current={current("incidents")}>
            <Icon name={icons.newspaper}/>"Incidents"
          </a>
        }
        if @me.role is :editor { <EditorLinks/> }
      </nav>
      <div class="row">
        <a class="account-link" href="/account">{@me.name}</a>
        <button class="ghost small" on.click={Server.sign_out("/")}>"Sign out"</button>
      </div>
    </header>
    <main class="flow">children()</main>
  </div>
  <dialog.ConfirmDialog/>
  <toasts.ToastList/>
  <tooltips.Tooltips/>
}

view EditorLinks() {
  live waiting = Server.households.waiting_count()

  <a href="/streets" aria-current={current("streets")}><Icon name={icons.map}/>"Streets"</a>
  <a href="/people" aria-current={current("people")}>
    <Icon name={icons.users}/>
    <span>
      "People"
      if @waiting is some(count) and count > 0 {
        <span class="badge warning waiting-count" data-tip="Addresses to confirm">{count}</span>
      }
    </span>
  </a>
}

fn current(section: Str) -> Literal? {
  if router.segments().first() == section { "page" } else { none }
}
