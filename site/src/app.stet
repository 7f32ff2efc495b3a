import widgets/dialog
import widgets/toasts
import widgets/tooltips
import ./views/guard { Guard }
import ./views/header { Header }
import ./views/pairs { PairsDialog }
import ./views/paper { Paper }
import ./views/plaque { Plaque }
import ./views/strip { Strip }
import ./views/toolbox { Toolbox }
import ./views/transport { Transport }

view Page() {
  <div class="gallery dark">
    <Header/>
    <main>
      <Toolbox/>
      <section class="exhibit"><Paper/><Plaque/></section>
      <Guard/>
    </main>
    <footer>
      <Transport/>
      <Strip/>
    </footer>
    <PairsDialog/>
    <dialog.ConfirmDialog/>
    <toasts.ToastList/>
    <tooltips.Tooltips/>
  </div>
}
