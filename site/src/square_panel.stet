// The workshop's perch and wind, and its awnings as a list of numbers.
import icons { Icon }
import widgets/dialog
import ./commands
import ./game
import ./layout { Fault, Layout, Peg, Span, winds }
import ./square { Perch }
import ./vector { Vector }
import ./wind { words_for }

pub view SquarePanel() {
  <section class="panel" aria-label="Your square">
    <header>
      <h2 class="heading">"Your square"</h2>
      <button class="ghost small" on.click={commands.rebuild(layout.usual())}>
        <Icon name={icons.rotate_ccw}/>"The usual square"
      </button>
    </header>
    <div class="choices">
      <label>
        "Perch"
        <select
          value={game.layout.perch}
          on.change={commands.rebuild(Layout { ..game.layout, perch: value })}
        >
          for perch in Perch.all { <option value={perch.name}>{perch.label}</option> }
        </select>
      </label>
      <label>
        "Wind"
        <select
          value={game.layout.wind}
          on.change={commands.rebuild(Layout { ..game.layout, wind: value })}
        >
          for wind in winds.low..=winds.high { <option value={wind}>{words_for(wind)}</option> }
        </select>
      </label>
    </div>
    <AddButton/>
    <Awnings/>
  </section>
}

view Awnings() {
  var edited: Size? = none

  <ol tabindex="-1" aria-label="Awnings">
    for i, span in game.layout.spans key i {
      <li>
        <span class="ends">{span.label()}</span>
        <button class="ghost icon small" aria-label="Move awning {i + 1}" on.click={@edited = i}>
          <Icon name={icons.pencil}/>
        </button>
        <button
          class="ghost icon small"
          aria-label="Remove awning {i + 1}"
          on.click={commands.rebuild(game.layout.without_span(i))}
        >
          <Icon name={icons.trash_2}/>
        </button>
      </li>
    }
  </ol>
  if @edited is some(index) { <MoveDialog index={index} on.close={@edited = none}/> }
}

view AddButton() {
  // A refusal is shown for as long as the square that it was about.
  var refused: (Layout, Fault)? = none

  fn add() {
    added = game.layout.with_another_span() catch fault {
      @refused = (game.layout, fault)
      return
    }

    @refused = none
    commands.rebuild(added)
  }

  <button class="small" on.click={add()}><Icon name={icons.plus}/>"Add an awning"</button>
  if @refused is some((square, fault)) and square == game.layout {
    <p class="refusal" role="alert">{fault.reason}</p>
  }
}

// Both ends move at once, so an awning can be put on the far side of another.
view MoveDialog(index: Size, on.close) {
  var left = game.layout.spans[index].left.position()
  var right = game.layout.spans[index].right.position()
  var refusal: Fault? = none

  fn move() {
    span = Span { left: Peg.nearest(@left), right: Peg.nearest(@right) }
    moved = game.layout.with_span_at(index, span) catch fault {
      @refusal = fault
      return
    }

    commands.rebuild(moved)
    on.close()
  }

  <dialog.Dialog aria-label="Awning {index + 1}" on.close={on.close()}>
    <form on.submit={move()}>
      <h2 class="heading">"Awning {index + 1}, in meters"</h2>
      <EndFields name="Left end" point={edit @left}/>
      <EndFields name="Right end" point={edit @right}/>
      if @refusal is some(fault) { <p class="refusal" role="alert">{fault.reason}</p> }
      <footer>
        <button type="button" on.click={on.close()}>"Cancel"</button>
        <button class="primary">"Move"</button>
      </footer>
    </form>
  </dialog.Dialog>
}

view EndFields(name: Str, edit point: Vector) {
  <div class="end-fields">
    <label>"{name} across" <input type="number" step="0.1" required value={edit @point.x}/></label>
    <label>"{name} up" <input type="number" step="0.1" required value={edit @point.y}/></label>
  </div>
}
