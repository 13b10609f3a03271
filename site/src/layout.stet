// What the screens share.
import avatar { Avatar }
import icons { Icon }
import router
import widgets/dialog
import widgets/toasts
import ../../src/account
import ../../src/reviews
import ./sign_in { SignInAgain }

// Goes around every screen.
pub view Layout(children: view()) {
  <title>"Launch Review"</title>
  if Server.session_ended { <SignInAgain/> }

  // An invisible screen keeps its typing and its scroll position.
  <div class.signed-out={Server.session_ended}>children()</div>

  // The last title wins, and the screen's may be private.
  if Server.session_ended { <title>"Sign in again"</title> }
}

// Goes around the screens that a visitor may see.
pub view Lobby(children: view()) in Layout { <main class="flow narrow">children()</main> }

// Goes around the screens that need an account.
pub view Shell(children: view()) in Layout {
  live name = await Server.account.my_name()
  live is_analyst = await Server.account.is_staff()
  live section = Text(router.segments().first() else "")

  // Shows what colleagues have done meanwhile.
  task live { await Server.follow_changes() }

  <div class="shell">
    <header>
      <a class="brand" href="/"><Icon name={icons.flask_conical}/>"Launch Review"</a>
      <nav>
        <a href="/" aria-current={if @section is "" | "experiments" | "propose" { "page" }}>
          <Icon name={icons.list}/>
          "Experiments"
        </a>
        if @is_analyst { <ReviewLink is_current={@section == "review"}/> }
        <a href="/calendar" aria-current={if @section == "calendar" { "page" }}>
          <Icon name={icons.calendar_range}/>"Calendar"
        </a>
        <a href="/customer" aria-current={if @section == "customer" { "page" }}>
          <Icon name={icons.user_search}/>"Customer"
        </a>
        if @is_analyst {
          <a href="/people" aria-current={if @section == "people" { "page" }}>
            <Icon name={icons.users}/>"People"
          </a>
        }
      </nav>
      <div class="row">
        <a class="me" href="/account" aria-label="Your account">
          <Avatar name={@name}/>
          <span>{@name}</span>
        </a>
        <button
          class="ghost icon"
          aria-label="Sign out"
          title="Sign out"
          on.click={Server.sign_out("/")}
        >
          <Icon name={icons.log_out}/>
        </button>
      </div>
    </header>
    <main class="flow">children()</main>
    <dialog.ConfirmDialog/>
    <toasts.ToastList/>
  </div>
}

view ReviewLink(is_current: Bool) {
  live ready = Server.reviews.ready_count()

  <a href="/review" aria-current={if is_current { "page" }}>
    <Icon name={icons.clipboard_check}/>
    "Review"
    if @ready is some(count) and count > 0 {
      <span class="badge primary ready-count">"{count}"</span>
    }
  </a>
}
