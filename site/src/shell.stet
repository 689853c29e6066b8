// The frame around each screen that needs an account.
import avatar { Avatar }
import icons { Icon }
import messages
import router
import widgets/dialog
import widgets/menus
import widgets/toasts
import ../../src/account { Profile }
import ./layout { Brand, Layout }

table Say   | text: Literal? {
  new_sheet | `New sheet`
  review    | `Review`
  sheets    | `Sheets`
  register  | `Setup`
  people    | `People`
  account   | `Your account`
  sign_out  | `Sign out`
}

Say is translated

pub view Shell(children: view()) in Layout {
  live profile = await Server.account.profile()

  // Shows what colleagues do meanwhile.
  task live { await Server.follow_changes() }

  <div class="shell">
    <header>
      <Brand/>
      <nav>
        <NavLink section="sheets"><Icon name={icons.files}/>{say(:sheets)}</NavLink>
        <NavLink section="new"><Icon name={icons.circle_plus}/>{say(:new_sheet)}</NavLink>
        if @profile.is_manager {
          <NavLink section="review">
            <Icon name={icons.clipboard_check}/>
            <span>
              {say(:review)}
              if @profile.sheets_to_review > 0 {
                <b class="badge to-do">"{@profile.sheets_to_review}"</b>
              }
            </span>
          </NavLink>
          <NavLink section="setup"><Icon name={icons.warehouse}/>{say(:register)}</NavLink>
        }
      </nav>
      <div class="row"><AccountMenu profile={@profile}/></div>
    </header>
    <main class="flow">children()</main>
  </div>
  <dialog.ConfirmDialog/>
  <toasts.ToastList/>
}

view NavLink(section: Str, children: view()) {
  <a href="/{section}" aria-current={if router.segments().first() == section { "page" }}>
    children()
  </a>
}

view AccountMenu(profile: Profile) {
  <menus.Menu class="ghost" aria-label={profile.name}>
    view label() {
      <Avatar name={profile.name}/>
      <span class="wide-only own-name">{profile.name}</span>
    }
    if profile.is_manager {
      <menus.MenuLink href="/people">{say(:people)}</menus.MenuLink>
    }
    <menus.MenuLink href="/account">{say(:account)}</menus.MenuLink>
    <menus.MenuItem on.click={Server.sign_out("/")}>{say(:sign_out)}</menus.MenuItem>
  </menus.Menu>
}
