// The frame round every screen.
import icons { Icon }
import router
import widgets/dialog
import widgets/shortcuts
import widgets/toasts
import widgets/tooltips
import ../state
import ./animal_dialog { AnimalDialog }
import ./last_pass
import ./notices { Notices }
import ./refusing { refuse }

type Command = undo | redo

const commands = [
  shortcuts.Command { id: Command.undo, label: "Undo", keys: "mod+z" },
  shortcuts.Command { id: Command.redo, label: "Redo", keys: "mod+shift+z" },
]

fn run(command: Command) {
  match command {
    :undo => state.step_back() catch why { refuse(why) }
    :redo => state.step_forward() catch why { refuse(why) }
  }
}

pub view Layout(children: view()) {
  var listener = shortcuts.Listener()

  <div class="shell" on.keydown={run(@listener.press(event, commands) else return)}>
    <header>
      <a class="brand" href="/"><Icon name={icons.fence}/>"Aparte"</a>
      <nav>
        <Link to="/" section=""><Icon name={icons.tags}/>"Groups"</Link>
        <Link to="/herd" section="herd"><Icon name={icons.clipboard_list}/>"Herd"</Link>
        <Link to="/passes" section="passes"><Icon name={icons.split}/>"Passes"</Link>
        <Link to={last_pass.gate_address} section="gate">
          <Icon name={icons.scan_line}/>"At the gate"
        </Link>
        <Link to="/tally" section="tally"><Icon name={icons.tally_5}/>"Tally"</Link>
      </nav>
      <div class="row tools">
        <button
          class="ghost icon"
          aria-label="Undo"
          disabled={not state.can_undo}
          on.click={run(:undo)}
        >
          <Icon name={icons.undo_2}/>
        </button>
        <button
          class="ghost icon"
          aria-label="Redo"
          disabled={not state.can_redo}
          on.click={run(:redo)}
        >
          <Icon name={icons.redo_2}/>
        </button>
      </div>
    </header>
    <main class="flow">
      <Notices/>
      children()
    </main>
    <AnimalDialog/>
    <dialog.ConfirmDialog/>
    <toasts.ToastList/>
    <tooltips.Tooltips delay={100ms}/>
  </div>
}

view Link(to: Href, section: Str, children: view()) {
  <a href={to} aria-current={if (router.segments().first() else "") == section { "page" }}>
    children()
  </a>
}
