import ./scene/stage { Stage }

view Page() {
  <main class="barn"><Stage/></main>
}
