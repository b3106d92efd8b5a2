// The hints, which show the path of the phrase's own throw, and then where it was heard from.
import ./game
import ./picture { line_through, x, y }

pub view Hints() {
  phrase = game.phrase else return
  spot = phrase.throw.listener.position()

  if game.hint != :nothing {
    <polyline class="hinted-path" points={line_through(phrase.path)}/>
  }
  if game.hint == :path_and_spot {
    <g class="hinted-spot" transform="translate({x(spot)} {y(spot)})">
      <circle r="17"/>
      <text y="36">"Listen here"</text>
    </g>
  }
}
