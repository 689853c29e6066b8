// The frame around each screen that needs an account.
import avatar { Avatar }
import drafts
import icons { Icon }
import messages
import router
import widgets/dialog
import widgets/menus
import widgets/toasts
import ../../src/account { Profile }
import ./layout { Brand, LanguageLink, Layout }

table Say   | text: Literal? {
  new_sheet | `New sheet`
  review    | `Review`
  sheets    | `Sheets`
  results   | `Results`
  compare   | `Compare`
  register  | `Setup`
  people    | `People`
  account   | `Your account`
  sign_out  | `Sign out`
}

Say is translated

pub view Shell(children: view()) in Layout {
  live profile = await Server.account.profile()

  // Shows what colleagues do meanwhile.
  task live { await Server.follow_changes() }

  <div class="shell">
    <header>
      <Brand/>
      <Navigation profile={@profile}/>
      <div class="row"><LanguageLink/><AccountMenu profile={@profile}/></div>
    </header>
    <main class="flow">
      children()
      <drafts.UnsavedDrafts/>
    </main>
  </div>
  <dialog.ConfirmDialog/>
  <toasts.ToastList/>
}

view Navigation(profile: Profile) {
  <nav>
    if profile.is_manager {
      <NavLink section="results"><Icon name={icons.layout_grid}/>{say(:results)}</NavLink>
      <NavLink section="compare"><Icon name={icons.scale}/>{say(:compare)}</NavLink>
      <NavLink section="review">
        <Icon name={icons.clipboard_check}/>
        {say(:review)}
        if profile.sheets_to_review > 0 { <b class="badge to-do">"{profile.sheets_to_review}"</b> }
      </NavLink>
    }
    <NavLink section="sheets"><Icon name={icons.files}/>{say(:sheets)}</NavLink>
    if profile.is_manager {
      <NavLink section="setup"><Icon name={icons.warehouse}/>{say(:register)}</NavLink>
    } else {
      <NavLink section="new"><Icon name={icons.circle_plus}/>{say(:new_sheet)}</NavLink>
    }
  </nav>
}

view NavLink(section: Str, children: view()) {
  <a href="/{section}" aria-current={if router.segments().first() == section { "page" }}>
    children()
  </a>
}

view AccountMenu(profile: Profile) {
  <menus.Menu class="ghost" aria-label={profile.name}>
    view label() {
      <Avatar name={profile.name}/>
      <span class="own-name">{profile.name}</span>
    }
    if profile.is_manager {
      <menus.MenuLink href="/people">{say(:people)}</menus.MenuLink>
    }
    <menus.MenuLink href="/account">{say(:account)}</menus.MenuLink>
    <menus.MenuItem on.click={Server.sign_out("/")}>{say(:sign_out)}</menus.MenuItem>
  </menus.Menu>
}
