import widgets/tooltips
import ./views/paper { Paper }
import ./views/strip { Strip }
import ./views/toolbox { Toolbox }
import ./views/transport { Transport }

view Page() {
  <div class="gallery dark">
    <header><h1>"The Statues Moved " <em>"Again"</em></h1></header>
    <main>
      <Toolbox/>
      <section class="exhibit"><Paper/></section>
    </main>
    <footer>
      <Transport/>
      <Strip/>
    </footer>
    <tooltips.Tooltips/>
  </div>
}
