// One constellation's plate in the atlas, and what can be done with it.
import browser
import icons { Icon }
import router
import widgets/dialog { Dialog }
import ../paint/chart
import ../rules/atlas { Constellation }
import ../state/gallery { Entry }
import ../state/hunt
import ../state/library
import ./icon_button { IconButton }
import ./name_field { NameField }

pub view Plate(entry: Entry) {
  var is_renaming = false
  live name = entry.constellation.name

  fn visit() {
    hunt.visit(entry.artwork)
    router.push("?view=sky")
  }

  <li>
    <canvas
      role="img"
      aria-label="{@name}, drawn over its stars"
      on.mount={chart.paint_plate(element, entry.artwork)}
    ></canvas>
    <div class="caption">
      <h3>{@name}</h3>
      <p>{entry.constellation.as_match().description()}</p>
    </div>
    <div class="actions">
      <IconButton label="See {@name} in the sky" on.click={visit()}>
        <Icon name={icons.telescope}/>
      </IconButton>
      <IconButton label="Rename {@name}" on.click={@is_renaming = true}>
        <Icon name={icons.pen_line}/>
      </IconButton>
      <IconButton label="Let {@name} go" on.click={library.let_go(entry.constellation)}>
        <Icon name={icons.trash_2}/>
      </IconButton>
    </div>
    if @is_renaming {
      <Renaming constellation={entry.constellation} on.close={@is_renaming = false}/>
    }
  </li>
}

view Renaming(constellation: Constellation, on.close) {
  var typed = Text(constellation.name)
  live name = atlas.read_name(@typed)

  fn save() {
    library.rename(constellation, @name else return)
    on.close()
  }

  <Dialog aria-label="Rename {constellation.name}" on.close={on.close()}>
    <form on.submit={save()}>
      <label>
        "New name"
        <NameField typed={@typed} on.retype={@typed = value}/>
      </label>
      <footer>
        <button type="button" on.click={on.close()}>"Cancel"</button>
        <button class="primary" disabled={@name is none}>"Rename"</button>
      </footer>
    </form>
  </Dialog>
}
