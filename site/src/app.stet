import widgets/tooltips
import ./views/header { Header }
import ./views/paper { Paper }
import ./views/strip { Strip }
import ./views/toolbox { Toolbox }
import ./views/transport { Transport }

view Page() {
  <div class="gallery dark">
    <Header/>
    <main>
      <Toolbox/>
      <section class="exhibit"><Paper/></section>
    </main>
    <footer>
      <Transport/>
      <Strip/>
    </footer>
    <tooltips.Tooltips/>
  </div>
}
