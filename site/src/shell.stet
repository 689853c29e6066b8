// The frame around each screen that needs an account.
import avatar { Avatar }
import icons { Icon }
import messages
import ../../src/account
import ./layout { Layout }

table Say  | text: Literal? {
  app_name | `Flock or Incubator`
  sign_out | `Sign out`
}

Say is translated

pub view Shell(children: view()) in Layout {
  live name = await Server.account.my_name()

  // Shows what colleagues do meanwhile.
  task live { await Server.follow_changes() }

  <div class="shell">
    <header>
      <a class="brand" href="/"><Icon name={icons.egg}/>{say(:app_name)}</a>
      <div class="row">
        <a href="/account" aria-label={@name}><Avatar name={@name}/></a>
        <button on.click={Server.sign_out("/")}>{say(:sign_out)}</button>
      </div>
    </header>
    <main class="flow">children()</main>
  </div>
}
