// What the screens share.
import icons { Icon }
import ./sign_in { SignInAgain }

// Goes around every screen.
pub view Layout(children: view()) {
  <title>"Mileage"</title>
  if Server.session_ended { <SignInAgain/> }

  // An invisible screen keeps its typing and its scroll position.
  <div class.signed-out={Server.session_ended}>children()</div>

  // The last title wins, and the screen's may be private.
  if Server.session_ended { <title>"Sign in again"</title> }
}

// Goes around the screens that need no account.
pub view Doorway(children: view()) in Layout {
  <main class="flow doorway">
    <Brand/>
    children()
  </main>
}

pub view Brand() {
  <a class="brand" href="/"><span class="brand-mark"><Icon name={icons.route}/></span>"Mileage"</a>
}

// An input and its label. If what's typed is refused, Stet puts the reason after the label, inside
// the div.
pub view Field(label: Str, ...input) {<div><label>{label} <input .../></label></div>}

// What a list says when there's nothing in it.
pub view Empty(icon: icons.Drawing, title: Str, children: view()) {
  <div class="empty">
    <Icon name={icon}/>
    <h2>{title}</h2>
    children()
  </div>
}

pub view BackLink(children: view(), ...a) {
  <a class="back-link" ...><Icon name={icons.arrow_left}/>children()</a>
}

// One figure in a `<dl class="stats">`.
pub view Stat(label: Str, value: Str, detail: Str = "", ...div) {
  <div ...>
    <dt>{label}</dt>
    <dd>{value}</dd>
    if not detail.is_empty() { <dd>{detail}</dd> }
  </div>
}
