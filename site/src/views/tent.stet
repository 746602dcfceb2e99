// The tent round the edge of the window. It's only scenery, and the pointer passes through it.
import browser

// Whether the scenery hides this point of the window. The browser finds only what the pointer can
// hit, so the tent is solid for as long as it takes to ask.
pub fn covers(x: F64, y: F64) -> Bool {
  tent = document.element("div.tent")
  tent.class_list.add("solid")
  hit = document.element_from_point(x, y)
  tent.class_list.remove("solid")
  tent.contains(hit)
}

pub view Tent() {
  <div class="tent" aria-hidden="true">
    <div class="flap left"><Flap/></div>
    <div class="flap right"><Flap/></div>
    <div class="groundsheet"></div>
    <Child/>
    <Lantern/>
  </div>
}

// One side of the doorway, with its door rolled up and tied.
view Flap() {
  <svg viewBox="0 0 400 1000" preserveAspectRatio="none">
    <path class="cloth" d="M0 0H380Q200 420 20 1000H0Z"/>
    <path class="shade" d="M0 0H210Q100 250 0 560Z"/>
    <path class="stitches" d="M210 0Q100 250 0 560M222 0Q110 255 0 594"/>
    <path class="patch" d="M52 268l52 8-8 66-52-8z"/>
    <path class="stitches" d="M58 276l40 6-7 52-40-6z"/>
    <path
      class="roll"
      d="M404 0Q358 160 278 300Q236 500 152 660Q120 840 64 1000H4Q52 820 122 646Q160 460 249 284Q284 130 344 0Z"
    />
    <path
      class="crease"
      d="M378 0Q330 150 266 292Q204 480 139 654Q92 830 38 1000M358 0Q304 140 256 287M254 300Q180 470 130 648"
    />
    <path
      class="tie"
      d="M246 282l35 20m0 0q20 22 12 58m-12-58q-2 26-10 44M119 644l36 18m0 0q20 22 12 58m-12-58q-2 26-10 44"
    />
  </svg>
}

// Seen from behind, in a bobble hat and a sleeping bag, pointing up at the sky.
view Child() {
  <svg class="child" viewBox="0 0 300 260">
    <path class="jumper" d="M176 196C196 160 214 128 226 88L250 96C242 144 228 184 208 224Z"/>
    <path class="skin" d="M227 88c-4-12 0-22 10-25l8-24c2-7 11-4 9 3l-6 22c10 5 9 22 1 32z"/>
    <path class="cuff" d="M223 94l27 9 3-10-27-9z"/>
    <ellipse class="jumper" cx="134" cy="226" rx="84" ry="46"/>
    <circle class="skin" cx="90" cy="156" r="9"/>
    <circle class="skin" cx="174" cy="160" r="9"/>
    <circle class="hair" cx="132" cy="150" r="42"/>
    <path class="hat" d="M88 146C84 84 184 88 176 150Q132 162 88 146Z"/>
    <path class="cuff" d="M87 136Q132 152 178 140L177 156Q132 168 86 152Z"/>
    <circle class="cuff" cx="134" cy="92" r="13"/>
    <path class="bag" d="M10 260C24 214 80 208 134 212S250 214 266 260Z"/>
    <path class="quilting" d="M30 246Q134 216 246 246M78 218l-14 42M134 216v44M192 218l14 42"/>
  </svg>
}

view Lantern() {
  <svg class="lantern" viewBox="0 0 100 170">
    <path class="handle" d="M24 58C14-6 86-6 76 58"/>
    <path class="glass" d="M28 62C16 88 16 112 28 138H72C84 112 84 88 72 62Z"/>
    <path class="flame" d="M50 84c14 18 14 38 0 40c-14-2-14-22 0-40z"/>
    <path class="metal" d="M36 40H64L78 64H22ZM22 136H78L84 162H16Z"/>
    <path class="handle" d="M24 64C10 90 10 112 24 138M76 64C90 90 90 112 76 138"/>
  </svg>
}
