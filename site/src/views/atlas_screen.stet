// The star chart, with a plate for each constellation.
import browser
import icons { Icon }
import uploads { FileButton }
import ../paint/chart
import ../state/copying
import ../state/gallery
import ../state/library
import ../state/saving
import ./plate { Plate }

action save_picture() {
  skip if running

  canvas = document.element("canvas#chart")
  picture = await canvas.blob("image/png") else return
  Files.download(File([picture], "star-chart.png", type: "image/png"))
}

pub view AtlasScreen() {
  <main class="atlas light">
    <title>"Star chart · Find It in the Stars"</title>
    <nav>
      <a class="button ghost back" href="?view=sky"><Icon name={icons.tent}/>"Back to the tent"</a>
      <h1 class="sr-only">"Star chart"</h1>
      <div class="copies">
        <button disabled={library.count == 0} on.click={copying.save()}>
          <Icon name={icons.file_down}/>"Save a copy"
        </button>
        <FileButton
          accept=".json,application/json"
          multiple={false}
          on.files={for file in value { copying.add_from(file) }}
        >
          <Icon name={icons.file_plus}/>"Add from a copy"
        </FileButton>
      </div>
      <button on.click={save_picture()}><Icon name={icons.download}/>"Save picture"</button>
      <button class="primary" on.click={Window.print()}><Icon name={icons.printer}/>"Print"</button>
    </nav>
    <Chart/>
    <section class.unfilled={library.count == 0}>
      <h2>"The constellations"</h2>
      if library.count == 0 {
        <p>
          "None has a name yet. Go back to the tent, draw something and find it, and it will be engraved here."
        </p>
      }
      <ul tabindex="-1">
        for entry in gallery.entries key entry.constellation.stars { <Plate entry={entry}/> }
      </ul>
    </section>
  </main>
}

view Chart() {
  task repaint {
    restart on saving.chart

    await next_draw()
    canvas = document.element("canvas#chart")
    chart.paint(canvas, gallery.entries.map(entry => (entry.constellation.name[..], entry.artwork)))
  }

  <canvas
    id="chart"
    role="img"
    aria-label="A chart of the whole sky, with {library.count.with_noun("constellation", "constellations")}"
  ></canvas>
}
