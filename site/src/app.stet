import ./panels/caption { Caption }
import ./panels/cards { Cards }
import ./panels/toolbar { Toolbar }
import ./scene/stage { Stage }

view Page() {
  <div class="barn dark">
    <main>
      <section class="play">
        <Caption/>
        <div class="scene"><Stage/></div>
        <Toolbar/>
      </section>
      <Cards/>
    </main>
  </div>
}
