import ./views/stage { Stage }
import ./views/tent { Tent }

view Page() {
  <main class="night dark">
    <Stage/>
    <Tent/>
    <header><h1>"Find It " <span>"in the Stars"</span></h1></header>
  </main>
}
