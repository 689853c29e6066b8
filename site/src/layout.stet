// What the screens share.
import icons { Icon }
import locale
import messages
import router
import ./sign_in { SignInAgain }

table Say  | text: Literal? {
  app_name | `Flock or Incubator`
}

Say is translated

// Goes around every screen.
pub view Layout(children: view()) {
  <title>{say(:app_name)}</title>
  if Server.session_ended { <SignInAgain/> }

  // An invisible screen keeps its typing and its scroll position.
  <div class.signed-out={Server.session_ended}>children()</div>

  // The last title wins, and the screen's may be private.
  if Server.session_ended { <title>{say(:app_name)}</title> }
}

// The frame around what a visitor can see.
pub view Doorway(heading: Str, children: view()) {
  <main class="doorway">
    <div class="row"><Brand/><LanguageLink/></div>
    <h1>{heading}</h1>
    children()
  </main>
}

pub view Brand() {
  <a class="brand" href="/"><Icon name={icons.egg}/>{say(:app_name)}</a>
}

// Offers the other language. The link keeps the address's fragment, which may be an invitation's
// code.
pub view LanguageLink() {
  live is_thai = locale.language().starts_with("th")
  live other = if @is_thai { "en" } else { "th" }

  <a
    class="button ghost end"
    href={router.with_current_query("?lang={@other}#{router.fragment()}")}
    aria-label={if @is_thai { "English" } else { "ไทย" }}
  >
    <Icon name={icons.globe}/>
    {@other.upper_ascii()}
  </a>
}

// A screen's title and heading. Its children are the screen's main controls.
pub view Heading(title: Str, subtitle: Str = "", children: view()) {
  <title>{title}</title>
  <header>
    <hgroup>
      <h1>{title}</h1>
      if not subtitle.is_empty() { <p>{subtitle}</p> }
    </hgroup>
    children()
  </header>
}

// An input and its label. If what's typed is refused, Stet puts the reason after the label, inside
// the div.
pub view Field(label: Str, ...input) {<div><label>{label} <input .../></label></div>}
