import ./panels/toolbar { Toolbar }
import ./scene/stage { Stage }

view Page() {
  <div class="barn dark">
    <main>
      <section class="play">
        <div class="scene"><Stage/></div>
        <Toolbar/>
      </section>
    </main>
  </div>
}
