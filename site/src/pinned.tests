// A saved singer and a dare's link hold only a throw, which is flown and judged again each time. So
// these answers were recorded from the game that players have. If one of them changes, so do their
// stars, their choirs and their dares: don't record it again unless that's what you mean to do.
import codec
import sha256
import test_tabs { css, open_blank_tab, open_tab }
import ./curve { Note }
import ./flight { Aim }
import ./helpers/shown { score }
import ./helpers/sound { FakeSpeaker }
import ./helpers/steps { set_up, throw_and_wait }
import ./judging
import ./solo { Solo, Spot, Throw }
import ./songs { Song }
import ./speaker { Speaker }

// All that the judge reads of a curve: each note's register and pitch.
fn spelled(notes: [Note]) -> Text {
  notes.map(note => "{note.register.name} {note.cents}").join(",")
}

fn fingerprint(lines: [Text]) -> Text { codec.hex(sha256.sha256(lines.join("\n"))[..6]) }

// Each stretch's register, its first and last pitch, and the tick that it ends at.
fn outline_of(song: Song) -> Text {
  notes = song.phrase().notes
  curve.stretches(notes)
    .map(it => "{it.register.name} {notes[it.from].cents}-{notes[it.to - 1].cents} to {it.to}")
    .join(", ")
}

fn phrase_of(song: Song) -> Text { fingerprint([spelled(song.phrase().notes)]) }

// About a thousand aims, from one end of each slider to the other, with the listener moving about.
fn solos_of(song: Song) -> Text {
  var solos = List<Text>()
  for angle in -80..=85 by 5 {
    for speed in 30..=180 by 5 {
      listener = Spot { across: 10 + solos.size * 37 % 221, up: 8 + solos.size * 11 % 93 }
      throw = Throw { aim: Aim { angle, speed }, listener }
      solos.push(spelled(Solo(song.layout(), throw).notes))
    }
  }

  fingerprint(solos)
}

// The model throw's score as its listener moves along the square, and then as its speed is changed.
fn scores_of(song: Song) -> Text {
  (aim, spot) = (song.model.aim, song.model.listener)
  moved = [-30, -20, -10, 10, 20, 30].map(by => Throw {
    aim,
    listener: Spot { ..spot, across: spot.across + by },
  })

  hurried =
    [-8, -4, 4, 8].map(by => Throw { aim: Aim { ..aim, speed: aim.speed + by }, listener: spot })
  (moved + hurried).map(throw => percent_for(song, throw)).join(" ")
}

fn percent_for(song: Song, throw: Throw) -> Text {
  match judging.judge(song.phrase().notes, Solo(song.layout(), throw).notes) {
    :out_of_order => "-"
    :matched(percent) => "{percent}"
  }
}

test outline_of {
  :first_flight   => "squeak 8429-8272 to 28, head 7788-7518 to 102"
  :boing          => "chest 7377-7352 to 25, head 7849-7504 to 121"
  :long_sigh      => "head 7904-7813 to 32, chest 7311-7036 to 128, head 7534-7504 to 142"
  :hiccup         => "head 7912-7778 to 32, squeak 8387-8302 to 52, head 7893-7520 to 110"
  :downstairs     => "head 7933-7639 to 102, chest 7134-7105 to 136, hum 6405-6421 to 154"
  :headwind       => "head 7797-7593 to 115, chest 7202-7129 to 144, head 7625-7584 to 155"
  :there_and_back => "hum 6677-6673 to 16, chest 7372-7058 to 55, head 7549-7708 to 76, chest 7188-7034 to 108, hum 6335-6355 to 138"
  :encore         => "chest 7248-7198 to 29, head 7695-7682 to 34, squeak 8322-8273 to 65, head 7872-7675 to 139, chest 7165-7075 to 247, head 7572-7526 to 263"
}

test phrase_of {
  :first_flight   => "286719c6e974"
  :boing          => "bbda9a5db626"
  :long_sigh      => "616b52eec25b"
  :hiccup         => "06eeac008d37"
  :downstairs     => "a3ba3bd4577e"
  :headwind       => "d6c69a5777c2"
  :there_and_back => "255f26213ea3"
  :encore         => "69e587e698f0"
}

// Songs that share a perch and a wind have the same solos.
test solos_of {
  :first_flight   => "e0c9c6a0dcfd"
  :boing          => "85ec71764b19"
  :long_sigh      => "e0c9c6a0dcfd"
  :hiccup         => "99209c81ec6d"
  :downstairs     => "85ec71764b19"
  :headwind       => "dd0800e05fa0"
  :there_and_back => "c83e2ba4ce53"
  :encore         => "539663393bb1"
}

test scores_of {
  :first_flight   => "89 95 97 98 95 85 95 98 97 95"
  :boing          => "89 95 100 100 95 86 97 99 100 -"
  :long_sigh      => "80 92 100 100 92 81 - - - -"
  :hiccup         => "83 96 100 99 94 84 99 100 99 95"
  :downstairs     => "95 99 99 99 99 96 95 99 99 -"
  :headwind       => "80 91 99 99 91 82 - 100 100 -"
  :there_and_back => "91 95 99 99 97 93 96 99 99 97"
  :encore         => "96 98 99 99 99 96 99 100 99 -"
}

// Each is a model throw with its listener 3 m to the left. Two of them only just have a star.
const old_save = """
  \{"entries":[
    \{"song":"first_flight","throw":\{"aim":\{"angle":41,"speed":166},"listener":\{"across":60,"up":70}}},
    \{"song":"boing","throw":\{"aim":\{"angle":-26,"speed":91},"listener":\{"across":100,"up":40}}},
    \{"song":"long_sigh","throw":\{"aim":\{"angle":49,"speed":128},"listener":\{"across":100,"up":45}}},
    \{"song":"hiccup","throw":\{"aim":\{"angle":-47,"speed":120},"listener":\{"across":65,"up":50}}},
    \{"song":"downstairs","throw":\{"aim":\{"angle":13,"speed":117},"listener":\{"across":105,"up":90}}},
    \{"song":"headwind","throw":\{"aim":\{"angle":28,"speed":77},"listener":\{"across":40,"up":45}}},
    \{"song":"there_and_back","throw":\{"aim":\{"angle":-17,"speed":90},"listener":\{"across":85,"up":80}}},
    \{"song":"encore","throw":\{"aim":\{"angle":-73,"speed":58},"listener":\{"across":45,"up":75}}}
  ]}
  """

test "an old save keeps its singers, their scores and their stars" with test_tabs {
  tab = open_blank_tab()
  tab.store(:local, "choir", old_save)
  tab.visit("/")
  expect tab.texts(css(".scores")) == ["89%", "89%", "80%", "83%", "95%", "80%", "91%", "96%"]
  stars = List.filled_by(8, i => tab.count(css("[role=tab]:nth-child({i + 1}) .earned")))
  expect stars == [1, 1, 1, 1, 2, 1, 2, 2]
}

test "an old dare's link still asks for the same phrase" with test_tabs, Speaker = FakeSpeaker {} {
  tab = open_tab("/?dare=encore.-73.58.45.75")
  expect tab.texts(css(".wanted .chip")) == ["Chest", "Head", "Squeak", "Head", "Chest", "Head"]
  set_up(tab, -73, 58, 75, 75)
  throw_and_wait(tab)
  expect score(tab) == "96% match"
  tab.visit("/?dare=boing.-26.91.130.40")
  set_up(tab, -26, 91, 110, 50)
  throw_and_wait(tab)
  expect score(tab) == "97% match"
}
