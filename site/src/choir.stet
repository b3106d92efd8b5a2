// The choir has a section for each song, and each section seats that song's three best throws.
import json { Json }
import ./judging { Percent, Verdict }
import ./solo { Solo, Throw }
import ./songs { Song }

pub const seats = 3

// A throw is all that's saved of a singer. Its solo and its score are worked out again from that.
pub data Entry is Json { song: Song, throw: Throw }

pub fn Entry.solo(self) -> Solo { Solo(@song.setting(), @throw) }

fn Entry.verdict(self) -> Verdict { judging.judge(@song.phrase().notes, @solo().notes) }

// Both are throws at one song, and this is the better.
pub spec fn Entry.outsings(self, other: Entry) -> Bool {
  @song == other.song
    and @verdict() is :matched(percent)
    and other.verdict() is :matched(others)
    and percent > others
}

pub data Singer { throw: Throw, percent: Percent }

pub type Section { pub readonly singers: List<Singer> }
  claim @singers.size <= 3
  // Only good throws sing, the best comes first, and none has two seats.
  claim every singer in @singers { singer.percent >= 80 }
  claim every later in 0..@singers.size {
    every earlier in 0..later {
      @singers[earlier].percent >= @singers[later].percent
        and @singers[earlier].throw != @singers[later].throw
    }
  }

pub fn Section.new() -> Section { Section { singers: [] } }

pub fn Section.has(self, throw: Throw) -> Bool { @singers.any(singer => singer.throw == throw) }

pub fn Section.stars(self) -> Int {
  // A song has the stars of its best throw.
  claim every singer in @singers { judging.stars_for(singer.percent) <= result }
  claim result == 0 or any singer in @singers { judging.stars_for(singer.percent) == result }

  judging.stars_for(@singers.first()?.percent else 0)
}

pub fn Section.audition(edit self, throw: Throw, verdict: Verdict) {
  // A good throw that's new gets a free seat, or the seat of a worse one. Nothing else changes who
  // sings.
  claim if verdict is :matched(percent)
      and percent >= 80
      and not (old self).has(throw)
      and ((old @singers).size < 3 or any singer in old @singers { singer.percent < percent }) {
    @singers.has(Singer { throw, percent })
  } else {
    @singers == old @singers
  }

  claim every singer in @singers {
    (old @singers).has(singer) or (singer.throw == throw and verdict == :matched(singer.percent))
  }

  // No throw ever costs the player a singer, or makes any seat's score worse.
  claim @singers.size >= (old @singers).size
  claim every i, singer in old @singers { @singers[i].percent >= singer.percent }

  // Only the third singer can lose a seat, and nobody gives way to a throw that's no better.
  claim every i, singer in old @singers { i == 2 or @singers.has(singer) }
  claim every i, singer in old @singers {
    if verdict is :matched(percent) and singer.percent >= percent { @singers[i] == singer }
  }

  :matched(percent) = verdict else return
  if judging.stars_for(percent) == 0 or @has(throw) { return }
  place = @singers.find_where(singer => singer.percent < percent) else @singers.size
  @singers.insert(place, Singer { throw, percent })
  if @singers.size > seats { _ = @singers.pop() }
}

// The throw has a seat, or doesn't deserve one.
pub spec fn Section.does_justice_to(self, entry: Entry) -> Bool {
  :matched(percent) = entry.verdict() else return true
  percent < 80
    or @singers.has(Singer { throw: entry.throw, percent })
    or (@singers.size == 3 and @singers[2].percent >= percent)
}

pub type Choir { sections: List<Section> } where sections.size == Song.all.size

// The choir that these throws would make, if they were thrown in this order.
pub fn Choir.of(entries: [Entry]) -> Choir {
  // Each singer was thrown for its own song, and has the score that it earned against that phrase.
  claim every song: Song {
    every singer in result.section(song).singers {
      entries.has(Entry { song, throw: singer.throw })
        and Entry { song, throw: singer.throw }.verdict() == :matched(singer.percent)
    }
  }

  // A good throw is left out only for three that are at least as good.
  claim every entry in entries { result.section(entry.song).does_justice_to(entry) }

  var sections = List.filled(Song.all.size, Section())
  for i, entry in entries {
    // Both claims hold of the throws so far. A throw has one score, so hearing it again changes
    // nothing.
    invariant every song: Song {
      every singer in sections[Int(song)].singers {
        Entry { song, throw: singer.throw }.verdict() == :matched(singer.percent)
      }
    }

    invariant every heard in entries[..i] { sections[Int(heard.song)].does_justice_to(heard) }

    sections[Int(entry.song)].audition(entry.throw, entry.verdict())
  }

  Choir { sections }
}

pub fn Choir.audition(edit self, entry: Entry) {
  @sections[Int(entry.song)].audition(entry.throw, entry.verdict())
}

pub fn Choir.section(self, song: Song) -> read Section { @sections[Int(song)] }

pub fn Choir.has(self, entry: Entry) -> Bool { @section(entry.song).has(entry.throw) }

pub fn Choir.entries(self) -> List<Entry> {
  // What's saved and replayed is every singer once, and nobody else.
  claim every entry: Entry { result.has(entry) == @section(entry.song).has(entry.throw) }
  claim result.size == Song.all.sum(song => @section(song).singers.size)

  Song.all.flat_map(song => @section(song).singers
    .map(singer => Entry { song, throw: singer.throw }))
}
