import ./helpers/sound { held }
import ./solo { Solo, Throw }
import ./songs { Song }

test "a chart is whole half seconds long, and never ends with its curve" {
  expect [1, 95, 96, 100].map(n => Plot.fitting(n, [:hum]).ticks) == [25, 100, 125, 125]
}

test "a long chart labels fewer of its seconds" {
  expect Plot.fitting(120, []).marked_seconds() == [0, 1, 2]
  expect Plot.fitting(960, []).marked_seconds() == [0, 3, 6, 9, 12, 15, 18]
}

test "a chart has the registers of its curves, and those between" {
  expect Plot.fitting(9, [:head]).registers() == [:head]
  expect Plot.fitting(9, [:head, :hum]).registers() == [:hum, :chest, :head]
}

test "a stretch's line has a point for each note, and holds the last" {
  notes = held(:chest, 1) + held(:head, 1, bend: 100) + held(:head, 1, bend: -200)

  // This chart runs from 8100 cents down to 6900.
  scale = Plot { ticks: 50, lowest: :chest, highest: :head }
  line = scale.line(notes, Stretch { register: :head, from: 1, to: 3 })
  expect line == "2,25 4,50 6,50"
}

test "every solo fits on the chart" (song: Song, throw: Throw) {
  solo = Solo(song.layout(), throw)
  scale = Plot.of([Part { solo: song.phrase() }, Part { solo }])
  expect solo.notes.all(note => 0.0 <= scale.y(note.cents) <= 100.0)
}
