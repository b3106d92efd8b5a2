// The chart of pitch against time, with the solo drawn over the phrase.
import icons { Icon }
import ./concert
import ./curve { Note, ticks_per_second }
import ./game
import ./gauge { Instruments }
import ./moment
import ./part { Part }
import ./plot { Plot }
import ./sharing { DareButton, UncopiedLink }
import ./stage
import ./throwing

live scale = Plot.of(charted_parts())

fn charted_parts() -> List<Part> {
  if concert.is_on { return stage.parts }
  [game.phrase, game.last].filter_map(solo => Part { solo: try solo })
}

pub view Chart() {
  <section class="panel" aria-label="Pitch chart">
    <header>
      if game.phrase is not none {
        <button id="hear" class="small" on.click={game.hear_phrase()}>
          <Icon name={icons.play}/>"Hear the phrase"
        </button>
      } else {
        <span class="no-phrase">"There's no phrase to match."</span>
      }
      <Legend/>
      <span class="dare"><DareButton/></span>
    </header>
    <UncopiedLink/>
    <div class="plot">
      <Axes scale={@scale}/>
      <svg
        viewBox="0 0 100 100"
        preserveAspectRatio="none"
        role="img"
        aria-label="Pitch against time"
      >
        if concert.is_on { <ChoirCurves/> } else { <PracticeCurves/> }
      </svg>
      if not concert.is_on {
        if game.phrase is some(phrase) {
          <Bounces kind="phrase" notes={phrase.notes} scale={@scale}/>
        }
        <Bounces kind="solo" notes={game.notes_sung} scale={@scale}/>
      }
      if stage.show is not none {
        <div class="playhead" style.left="{min(@scale.x(stage.playhead), 100.0)}%"></div>
      }
      if moment.looked_at is some(reading) {
        <div class="moment-line" style.left="{@scale.x(F64(reading.tick))}%"></div>
      }
    </div>
    <Instruments/>
  </section>
}

view Legend() {
  <div class="legends">
    <ul class="legend" class.absent={concert.is_on}>
      if game.phrase is not none { <li class="phrase">"The phrase"</li> }
      <li class="solo" class.absent={game.last is none and game.phrase is not none}>"Your solo"</li>
      <li class="preview" class.absent={not throwing.has_moved_listener}>
        "Heard from the new spot"
      </li>
    </ul>
    <ul class="legend" class.absent={not concert.is_on}><li class="solo">"The choir"</li></ul>
  </div>
}

view PracticeCurves() {
  if game.phrase is some(phrase) {
    <Curve class="phrase" notes={phrase.notes} scale={@scale}/>
  }
  if throwing.has_moved_listener {
    <Curve class="preview" notes={throwing.rehearsal.notes} scale={@scale}/>
  }
  <Curve class="solo" notes={game.notes_sung} scale={@scale}/>
}

// These are drawn whole from the start, as a score for the playhead to run along.
view ChoirCurves() {
  for i, singer in stage.parts key i {
    <Curve
      class="solo chorister"
      transform="translate({@scale.x(F64(singer.entrance))} 0)"
      notes={singer.solo.notes}
      scale={@scale}
    />
  }
}

view Axes(scale: Plot) {
  for register in scale.registers() {
    <div class="level in-{register.name}" style.top="{scale.y(register.cents)}%">
      <span>{register.label} <small>" {register.note}"</small></span>
    </div>
  }
  for second in scale.marked_seconds() {
    <div class="second" style.left="{scale.x(F64(second * ticks_per_second))}%">
      <span>"{second} s"</span>
    </div>
  }
}

view Curve(notes: [Note], scale: Plot, ...g) {
  <g ...>
    for stretch in curve.stretches(notes) key stretch.from {
      if stretch.from > 0 {
        (before, after) = (notes[stretch.from - 1].cents, notes[stretch.from].cents)
        <path
          class="crack"
          d="M {scale.x(F64(stretch.from))} {scale.y(before)} V {scale.y(after)}"
        />
      }
      <polyline class="in-{stretch.register.name}" points={scale.line(notes, stretch)}/>
    }
  </g>
}

view Bounces(kind: Literal, notes: [Note], scale: Plot) {
  for tick in curve.bounces(notes) {
    <div class="bounce of-{kind}" style.left="{scale.x(F64(tick))}%"></div>
  }
}
