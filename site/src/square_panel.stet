// The workshop's choice of perch and wind.
import icons { Icon }
import ./commands
import ./game
import ./layout { Layout }
import ./square { Perch }

pub view SquarePanel() {
  <section class="panel" aria-label="Your square">
    <header>
      <h2>"Your square"</h2>
      <button class="ghost small" on.click={commands.rebuild(layout.usual)}>
        <Icon name={icons.rotate_ccw}/>"The usual square"
      </button>
    </header>
    <div class="choices">
      <label>
        "Perch"
        <select
          value={game.built.perch}
          on.change={commands.rebuild(Layout { ..game.built, perch: value })}
        >
          for perch in Perch.all { <option value={perch.name}>{perch.label}</option> }
        </select>
      </label>
      <label>
        "Wind"
        <select
          value={game.built.wind}
          on.change={commands.rebuild(Layout { ..game.built, wind: value })}
        >
          for wind in -4..=4 { <option value={wind}>{words_for(wind)}</option> }
        </select>
      </label>
    </div>
  </section>
}

fn words_for(wind: Int) -> Text {
  if wind == 0 { return "none" }
  "{wind.abs()} m/s to the {if wind < 0 { "left" } else { "right" }}"
}
