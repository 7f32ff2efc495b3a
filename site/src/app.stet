import widgets/dialog
import widgets/shortcuts
import widgets/toasts
import widgets/tooltips
import ./rules/book { Book }
import ./rules/hold
import ./rules/new_key
import ./state/commands
import ./state/workbench
import ./views/guard { Guard }
import ./views/header { Header }
import ./views/pairs { PairsDialog }
import ./views/paper { Paper }
import ./views/plaque { Plaque }
import ./views/strip { Strip }
import ./views/toolbox { Toolbox }
import ./views/transport { Transport }

// No handler replaces a span's pairings wholesale. They change one link at a time, in the dialog,
// or when a key drawing is made, held or torn out.
claim never uses Book.put_by_hand except [
  Book.choose,
  Book.release,
  Book.remove_key,
  hold.hold_pose,
  new_key.make_key,
]

claim never uses Book.choose except [workbench.pick, workbench.fade_picked]
claim never uses Book.release except [workbench.release_picked]

view Page() {
  var listener = shortcuts.Listener()

  <div
    class="gallery dark"
    on.keydown={if @listener.press(event, commands.all) is some(order) { commands.obey(order) }}
  >
    <Header/>
    <main>
      <Toolbox/>
      <section class="exhibit"><Paper/><Plaque/></section>
      <Guard/>
    </main>
    <footer>
      <Transport/>
      <Strip/>
    </footer>
    <PairsDialog/>
    <dialog.ConfirmDialog/>
    <toasts.ToastList/>
    <tooltips.Tooltips/>
  </div>
}
