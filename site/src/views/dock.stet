// The words and buttons along the bottom, which say what can be done next.
import icons { Icon }
import ../rules/atlas
import ../rules/samples { Sample }
import ../state/hunt { Progress }
import ../state/lookout
import ../state/sketch
import ./advice
import ./icon_button { IconButton }
import ./name_field { NameField }

pub view Dock() {
  <section class="dock" aria-label="Controls" tabindex="-1">
    <p role="status" class.refused={advice.setback is not none}>{advice.words}</p>
    match hunt.phase {
      :drawing => <Drawing/>
      :searching(progress) => <Searching progress={progress}/>
      :found(_) => <Naming/>
    }
  </section>
}

// The tools keep their places, so that Undo can be pressed again and again.
view Drawing() {
  <div class="buttons">
    <div class="tools">
      <Tools/>
      <IconButton label="Undo" disabled={not sketch.can_undo} on.click={sketch.take_back()}>
        <Icon name={icons.undo_2}/>
      </IconButton>
      <IconButton label="Redo" disabled={not sketch.can_redo} on.click={sketch.redo()}>
        <Icon name={icons.redo_2}/>
      </IconButton>
      <IconButton label="Rub it out" disabled={sketch.strokes.is_empty()} on.click={sketch.clear()}>
        <Icon name={icons.eraser}/>
      </IconButton>
    </div>
    if sketch.strokes.is_empty() {
      <div class="samples" role="group" aria-label="Ideas">
        for sample in Sample.all {
          <button on.click={sketch.draw_sample(sample)}>{sample.label}</button>
        }
      </div>
    } else {
      <div class="next">
        <button disabled={not sketch.is_corrected} on.click={sketch.pick_for_me()}>
          "Pick for me"
        </button>
        <button class="primary wide" disabled={sketch.tracing is none} on.click={hunt.begin()}>
          <Icon name={icons.sparkles}/>
          "Find it in the stars"
        </button>
      </div>
    }
  </div>
}

view Searching(progress: Progress) {
  <div class="buttons">
    <span class="tally wide">
      "{progress.tries.with_commas()} tries"
      if progress.leader is some(leader) { " · best so far {leader.likeness}%" }
    </span>
    <button class="ghost" on.click={hunt.back_to_drawing()}>"Stop"</button>
  </div>
}

view Naming() {
  // On a phone, the keyboard would cover the stars.
  var takes_focus = Window.matches_media("(pointer: fine)")

  <form class="buttons" on.submit={hunt.keep()}>
    <IconButton label="Back to my drawing" on.click={hunt.back_to_drawing()}>
      <Icon name={icons.arrow_left}/>
    </IconButton>
    <NameField
      class="wide"
      aria-label="Its name"
      placeholder="What will you call it?"
      autofocus={@takes_focus}
      typed={hunt.typed_name}
      on.retype={hunt.set_name(value)}
    />
    <button class="primary" disabled={atlas.read_name(hunt.typed_name) is none}>"Name it"</button>
  </form>
}

view Tools() {
  <div class="segmented" role="group" aria-label="What a drag does">
    <IconButton
      label="Draw"
      aria-pressed={lookout.tool == :draw}
      on.click={lookout.pick_tool(:draw)}
    >
      <Icon name={icons.pencil}/>
    </IconButton>
    <IconButton
      label="Look around"
      aria-pressed={lookout.tool == :look}
      on.click={lookout.pick_tool(:look)}
    >
      <Icon name={icons.hand}/>
    </IconButton>
    <IconButton
      label="Corners"
      aria-pressed={lookout.tool == :corners}
      disabled={sketch.tracing is none}
      on.click={lookout.pick_tool(:corners)}
    >
      <Icon name={icons.waypoints}/>
    </IconButton>
  </div>
}
