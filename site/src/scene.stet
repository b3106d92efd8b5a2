// The square, with everyone in it.
import ./awnings { Canopy }
import ./figures { Listener, Thrower }
import ./game
import ./picture
import ./scenery { Scenery }
import ./square

pub view Scene() {
  <div class="scene">
    <svg viewBox="0 0 {picture.width} {picture.height}" role="img" aria-label="The square">
      <Scenery/>
      for i, awning in square.awnings key i { <Canopy awning={awning} sag={0.0}/> }
      <Thrower perch={game.song.perch}/>
      <Listener position={game.throw.listener.position()} source={game.song.perch.hand()}/>
    </svg>
  </div>
}
