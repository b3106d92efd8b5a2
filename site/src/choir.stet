// The choir has a section for each song, and each section seats that song's three best throws.
import json { Json }
import ./judging { Percent, Verdict }
import ./solo { Solo, Throw }
import ./songs { Song }

pub const seats = 3

// A throw is all that's saved of a singer. Its solo and its score are worked out again from that.
pub data Entry is Json { song: Song, throw: Throw }

pub fn Entry.solo(self) -> Solo { Solo(@song.setting(), @throw) }

pub data Singer { throw: Throw, percent: Percent }

pub type Section { pub readonly singers: List<Singer> }
  claim @singers.size <= seats
  // Only good throws sing, the best comes first, and none has two seats.
  claim every singer in @singers { judging.stars_for(singer.percent) >= 1 }
  claim every later in 0..@singers.size {
    every earlier in 0..later {
      @singers[earlier].percent >= @singers[later].percent
        and @singers[earlier].throw != @singers[later].throw
    }
  }

pub fn Section.new() -> Section { Section { singers: [] } }

pub fn Section.has(self, throw: Throw) -> Bool { @singers.any(singer => singer.throw == throw) }

pub fn Section.stars(self) -> Int { judging.stars_for(@singers.first()?.percent else 0) }

pub fn Section.audition(edit self, throw: Throw, verdict: Verdict) {
  // A good throw that's new gets a free seat, or the seat of a worse one. Nothing else changes who
  // sings.
  claim if verdict is :matched(percent)
      and percent >= 80
      and not (old self).has(throw)
      and ((old @singers).size < 3 or any singer in old @singers { singer.percent < percent }) {
    @singers.has(Singer { throw, percent })
  } else {
    @singers == old @singers
  }

  claim every singer in @singers {
    (old @singers).has(singer) or (singer.throw == throw and verdict == :matched(singer.percent))
  }

  // No throw ever costs the player a singer, or makes any seat's score worse.
  claim @singers.size >= (old @singers).size
  claim every i, singer in old @singers { @singers[i].percent >= singer.percent }

  :matched(percent) = verdict else return
  if judging.stars_for(percent) == 0 or @has(throw) { return }
  place = @singers.find_where(singer => singer.percent < percent) else @singers.size
  @singers.insert(place, Singer { throw, percent })
  if @singers.size > seats { _ = @singers.pop() }
}

pub type Choir { sections: List<Section> } where sections.size == Song.all.size

// The choir that these throws would make, if they were thrown in this order.
pub fn Choir.of(entries: [Entry]) -> Choir {
  var sections = List.filled(Song.all.size, Section())
  for entry in entries {
    verdict = judging.judge(entry.song.phrase().notes, entry.solo().notes)
    sections[Int(entry.song)].audition(entry.throw, verdict)
  }

  Choir { sections }
}

pub fn Choir.section(self, song: Song) -> read Section { @sections[Int(song)] }

pub fn Choir.entries(self) -> List<Entry> {
  Song.all.flat_map(song => @section(song).singers
    .map(singer => Entry { song, throw: singer.throw }))
}
