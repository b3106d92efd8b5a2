import ./curve
import ./judging
import ./register { Register }

fn verdict_on(song: Song, attempt: Throw) -> judging.Verdict {
  judging.judge(song.phrase().notes, Solo(song.layout(), attempt).notes)
}

table route_for(song: Song) -> List<Register> {
  :first_flight   => [:squeak, :head]
  :boing          => [:chest, :head]
  :long_sigh      => [:head, :chest, :head]
  :hiccup         => [:head, :squeak, :head]
  :downstairs     => [:head, :chest, :hum]
  :headwind       => [:head, :chest, :head]
  :there_and_back => [:hum, :chest, :head, :chest, :hum]
  :encore         => [:chest, :head, :squeak, :head, :chest, :head]
}

test "each phrase is short, and goes through the registers that it was written for" {
  song = each(Song.all)
  expect curve.route(song.phrase().notes) == route_for(song)
  expect 2.0 <= curve.seconds(song.phrase().notes.size) <= 5.5
}

test "each phrase can be sung in full" {
  song = each(Song.all)
  expect verdict_on(song, song.model) == :matched(100)
}

test "a throw that's a degree, 0.1 m/s and 0.3 m off the model still earns two stars" {
  song = each(Song.all)
  (aim, spot) = (song.model.aim, song.model.listener)
  near = throw(
    aim.angle + each(-1, 1),
    aim.speed + each(-1, 1),
    spot.across + each(-3, 3),
    spot.up + each(-3, 3),
  )

  expect verdict_on(song, near).stars() >= 2
}

test "no song is won without both aiming and placing the listener" {
  song = each(Song.all)
  expect verdict_on(song, Throw { ..song.model, aim: first_throw.aim }).stars() == 0
  expect verdict_on(song, Throw { ..song.model, listener: first_throw.listener }).stars() == 0
}
