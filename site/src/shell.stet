// The frame around the screens that need an account.
import avatar { Avatar }
import drafts
import icons { Icon }
import router
import widgets/dialog
import widgets/toasts
import ../../src/account
import ../../src/review
import ./layout { Brand, Layout }

pub view Shell(children: view()) in Layout {
  live name = await Server.account.my_name()
  live is_clerk = await Server.account.is_clerk()

  // Shows what other people have done meanwhile.
  task live { await Server.follow_changes() }

  <div class="shell side">
    <header>
      <Brand/>
      <nav>
        if @is_clerk { <ClerkLinks/> } else { <TravelerLinks/> }
      </nav>
      <div class="row account">
        <a href="/account" aria-label="Your account">
          <Avatar name={@name}/>
          <span class="wide-only account-name">{@name}</span>
        </a>
        <button class="ghost small" on.click={Server.sign_out("/")}>"Sign out"</button>
      </div>
    </header>
    <main class="flow">
      children()
      <drafts.UnsavedDrafts/>
    </main>
  </div>
  <dialog.ConfirmDialog/>
  <toasts.ToastList/>
}

view TravelerLinks() {
  <NavLink to="/months" sections={["months", "days"]} icon={icons.calendar_days}>
    "My miles"
  </NavLink>
  <NavLink to="/my-claims" sections={["my-claims"]} icon={icons.receipt_text}>"My claims"</NavLink>
  <NavLink to="/home" sections={["home"]} icon={icons.house}>"From home"</NavLink>
  <NavLink to="/schools" sections={["schools"]} icon={icons.school}>"Schools"</NavLink>
}

// A phone has room for five links, so the rest are behind "More".
view ClerkLinks() {
  <InboxLink/>
  <NavLink to="/pay-runs" sections={["pay-runs"]} icon={icons.banknote}>"Pay runs"</NavLink>
  <NavLink to="/accepted" sections={["accepted"]} icon={icons.badge_check} class="wide-only">
    "Accepted"
  </NavLink>
  <NavLink to="/schools" sections={["schools"]} icon={icons.school}>"Schools"</NavLink>
  <NavLink to="/rates" sections={["rates"]} icon={icons.circle_dollar_sign} class="wide-only">
    "Rate"
  </NavLink>
  <NavLink to="/people" sections={["people"]} icon={icons.users} class="wide-only">
    "People"
  </NavLink>
  <small class="nav-heading wide-only">"Your own travel"</small>
  <NavLink to="/months" sections={["months", "days"]} icon={icons.calendar_days}>
    "My miles"
  </NavLink>
  <NavLink to="/my-claims" sections={["my-claims"]} icon={icons.receipt_text} class="wide-only">
    "My claims"
  </NavLink>
  <NavLink to="/home" sections={["home"]} icon={icons.house} class="wide-only">"From home"</NavLink>
  <NavLink to="/more" sections={["more"]} icon={icons.ellipsis} class="narrow-only">"More"</NavLink>
}

view MoreScreen() at "/more" in Shell {
  <h1>"More"</h1>
  <ul class="list">
    <li><a href="/accepted">"Accepted claims"</a></li>
    <li><a href="/rates">"Rate per mile"</a></li>
    <li><a href="/people">"People"</a></li>
    <li><a href="/my-claims">"My claims"</a></li>
    <li><a href="/home">"My distances from home"</a></li>
  </ul>
}

view InboxLink() {
  live inbox = Server.review.inbox()

  <NavLink to="/claims" sections={["claims"]} icon={icons.inbox}>
    "Review"
    if @inbox?.waiting.size is some(count) and count > 0 { <span class="waiting">"{count}"</span> }
  </NavLink>
}

// The link is marked while the address begins with one of `sections`.
view NavLink(to: Href, sections: [Text], icon: icons.Drawing, children: view(), ...a) {
  live is_current = router.segments().first() is some(section) and sections.has(section)

  <a href={to} aria-current={if @is_current { "page" }} ...>
    <Icon name={icon}/>children()
  </a>
}
