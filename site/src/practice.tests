import ./songs { Song }

fn boing_sung() -> Practice { Practice(Song.boing.layout(), last: Song.boing.model) }

test "a new throw or a new square ends looking back, and the sliders and the hints don't" {
  var practice = boing_sung()
  practice.look_at(120)
  practice.set_up(Song.hiccup.model)
  practice.next_hint()
  expect practice.moment == 120 and practice.last == Song.boing.phrase()

  if each(true, false) {
    _ = practice.make_throw(Song.boing.model)
  } else {
    practice.rebuild(layout.usual())
  }

  expect practice.moment is none and practice.throw == Song.hiccup.model and practice.hint == :path
}
