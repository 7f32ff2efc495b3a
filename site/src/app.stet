import widgets/dialog
import widgets/shortcuts
import widgets/toasts
import widgets/tooltips
import ./state/commands
import ./views/guard { Guard }
import ./views/header { Header }
import ./views/pairs { PairsDialog }
import ./views/paper { Paper }
import ./views/plaque { Plaque }
import ./views/strip { Strip }
import ./views/toolbox { Toolbox }
import ./views/transport { Transport }

view Page() {
  var listener = shortcuts.Listener()

  <div
    class="gallery dark"
    on.keydown={if @listener.press(event, commands.all) is some(order) { commands.obey(order) }}
  >
    <Header/>
    <main>
      <Toolbox/>
      <section class="exhibit"><Paper/><Plaque/></section>
      <Guard/>
    </main>
    <footer>
      <Transport/>
      <Strip/>
    </footer>
    <PairsDialog/>
    <dialog.ConfirmDialog/>
    <toasts.ToastList/>
    <tooltips.Tooltips/>
  </div>
}
