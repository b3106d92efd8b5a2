// Where the player has got to with one piece.
import ./layout { Layout }
import ./solo { Solo, Throw }
import ./songs

// How much of the phrase's own throw is given away. `offer` is the button that leads on from there.
pub table Hint  | offer: Str {
  nothing       | "Hint"
  path          | "Another hint"
  path_and_spot | "Hide hints"
}

// `throw` is the one that's on the sliders, and `last` is the last that was made. `moment` is the
// tick of that one which is looked back at, and is none for its end.
pub type Practice {
  pub readonly layout: Layout,
  pub readonly throw: Throw,
  pub readonly last: Solo?,
  pub readonly moment: Size? = none,
  pub readonly hint: Hint = :nothing,
}
  // The last throw was made in this square, and no moment is left over from a longer one.
  claim if @last is some(solo) { solo.layout == @layout }
  claim if @moment is some(tick) { @last is some(solo) and tick < solo.notes.size }

pub fn Practice.new(
  layout: Layout,
  throw: Throw = songs.first_throw,
  last: Throw? = none,
) -> Practice {
  Practice { layout, throw, last: last.map(made => Solo(layout, made)) }
}

pub fn Practice.set_up(edit self, throw: Throw) { @throw = throw }

// The sliders stay as they are, since a throw can be made in the middle of a drag.
pub fn Practice.make_throw(edit self, throw: Throw) -> Solo {
  solo = Solo(@layout, throw)
  @last = solo
  @moment = none
  solo
}

// The last throw goes, since it would fly another way now.
pub fn Practice.rebuild(edit self, layout: Layout) {
  @layout = layout
  @last = none
  @moment = none
}

pub fn Practice.look_at(edit self, moment: Size?) {
  require if moment is some(tick) { @last is some(solo) and tick < solo.notes.size }

  @moment = moment
}

pub fn Practice.next_hint(edit self) { @hint = Hint.all.get(Int(@hint) + 1) else :nothing }
