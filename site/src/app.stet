import ./views/doormat { Doormat }
import ./views/tray { Tray }

view Page() {
  <div class="porch light">
    <header class="door"><h1>"The Doormat Remembers"</h1></header>
    <main>
      <section class="step"><Doormat/></section>
      <Tray/>
    </main>
  </div>
}
