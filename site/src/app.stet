import widgets/toasts
import widgets/tooltips
import ./game
import ./keys
import ./moods
import ./panels/caption { Caption }
import ./panels/cards { Cards }
import ./panels/legend { Legend }
import ./panels/masthead { Masthead }
import ./panels/toolbar { Toolbar }
import ./rules/play { Play }
import ./rules/progress { Progress }
import ./scene/backdrop { Backdrop }
import ./scene/stage { Stage }
import ./second_click
import ./speaker { Speaker, WebAudio }

with Speaker = WebAudio {}

// No handler can go round the rule about what finishes a level.
claim never uses Progress.record except [Play.save_in]

view Page() {
  <div
    class="barn dark"
    class.moonlit={moods.is_asleep}
    on.mount={second_click.listen()}
    on.keydown={keys.press(event)}
  >
    <Backdrop is_dark={moods.is_asleep}/>
    <Masthead/>
    <main key={game.level.id()}>
      <section class="play">
        <Caption/>
        <div class="scene"><Stage/></div>
        <Toolbar/>
      </section>
      <aside>
        <Cards/>
        <Legend/>
      </aside>
    </main>
    <toasts.ToastList/>
    <tooltips.Tooltips delay={700ms}/>
  </div>
}
