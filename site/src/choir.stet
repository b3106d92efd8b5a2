// The choir has a section for each song, and each section seats that song's three best throws.
import json { Json }
import ./judging { Percent, Verdict }
import ./piece
import ./solo { Solo, Throw }
import ./songbook { SongId, Songbook }

pub const seats = 3

// A throw is all that's saved of a singer. Its solo and its score are worked out again from that.
pub data Entry is Json { song: SongId, throw: Throw }

// It flies in its own song's square, so it has no solo if that song isn't in the book.
pub fn Entry.solo(self, book: Songbook) -> Solo? {
  Solo((try piece.find(@song, book)).layout(), @throw)
}

// Nor does it have a verdict then.
fn Entry.verdict(self, book: Songbook) -> Verdict? {
  phrase = try piece.find(@song, book)?.phrase()
  judging.judge(phrase.notes, (try @solo(book)).notes)
}

// Both are throws at one song, and this is the better.
pub spec fn Entry.outsings(self, other: Entry, book: Songbook) -> Bool {
  @song == other.song
    and @verdict(book) is some(:matched(percent))
    and other.verdict(book) is some(:matched(others))
    and percent > others
}

pub data Singer { throw: Throw, percent: Percent }

pub type Section { pub readonly singers: List<Singer> }
  claim @singers.size <= 3
  // Only good throws sing, the best comes first, and none has two seats.
  claim every singer in @singers { singer.percent >= 80 }
  claim every later in 0..@singers.size {
    every earlier in 0..later {
      @singers[earlier].percent >= @singers[later].percent
        and @singers[earlier].throw != @singers[later].throw
    }
  }

pub fn Section.new() -> Section { Section { singers: [] } }

pub fn Section.has(self, throw: Throw) -> Bool { @singers.any(singer => singer.throw == throw) }

pub fn Section.stars(self) -> Int {
  // A song has the stars of its best throw.
  claim every singer in @singers { judging.stars_for(singer.percent) <= result }
  claim result == 0 or any singer in @singers { judging.stars_for(singer.percent) == result }

  judging.stars_for(@singers.first()?.percent else 0)
}

pub fn Section.audition(edit self, throw: Throw, verdict: Verdict) {
  // A good throw that's new gets a free seat, or the seat of a worse one. Nothing else changes who
  // sings.
  claim if verdict is :matched(percent)
      and percent >= 80
      and not (old self).has(throw)
      and ((old @singers).size < 3 or any singer in old @singers { singer.percent < percent }) {
    @singers.has(Singer { throw, percent })
  } else {
    @singers == old @singers
  }

  claim every singer in @singers {
    (old @singers).has(singer) or (singer.throw == throw and verdict == :matched(singer.percent))
  }

  // No throw ever costs the player a singer, or makes any seat's score worse.
  claim @singers.size >= (old @singers).size
  claim every i, singer in old @singers { @singers[i].percent >= singer.percent }

  // Only the third singer can lose a seat, and nobody gives way to a throw that's no better.
  claim every i, singer in old @singers { i == 2 or @singers.has(singer) }
  claim every i, singer in old @singers {
    if verdict is :matched(percent) and singer.percent >= percent { @singers[i] == singer }
  }

  :matched(percent) = verdict else return
  if judging.stars_for(percent) == 0 or @has(throw) { return }
  place = @singers.find_where(singer => singer.percent < percent) else @singers.size
  @singers.insert(place, Singer { throw, percent })
  if @singers.size > seats { _ = @singers.pop() }
}

// The throw has a seat, or doesn't deserve one.
pub spec fn Section.does_justice_to(self, entry: Entry, book: Songbook) -> Bool {
  some(:matched(percent)) = entry.verdict(book) else return true
  percent < 80
    or @singers.has(Singer { throw: entry.throw, percent })
    or (@singers.size == 3 and @singers[2].percent >= percent)
}

// The sections are in the order that their songs are listed in.
pub type Choir { sections: Map<SongId, Section> }

// The choir that these throws would make, if they were thrown in this order.
pub fn Choir.of(entries: [Entry], book: Songbook) -> Choir {
  // Each singer was thrown for its own song, and has the score that it earned against that phrase.
  claim every song: SongId {
    every singer in result.section(song).singers {
      entries.has(Entry { song, throw: singer.throw })
        and Entry { song, throw: singer.throw }.verdict(book) == some(:matched(singer.percent))
    }
  }

  // A good throw is left out only for three that are at least as good.
  claim every entry in entries { result.section(entry.song).does_justice_to(entry, book) }

  songs = piece.songs_in(book).filter_map(song => song.id())
  var choir = Choir { sections: Map.of(songs, song => (song, Section())) }
  for i, entry in entries {
    // Both claims hold of the throws so far. A throw has one score, so hearing it again changes
    // nothing.
    invariant every song: SongId {
      every singer in choir.section(song).singers {
        entries.has(Entry { song, throw: singer.throw })
          and Entry { song, throw: singer.throw }.verdict(book) == some(:matched(singer.percent))
      }
    }

    invariant every heard in entries[..i] { choir.section(heard.song).does_justice_to(heard, book) }

    choir.audition(entry, book)
    prove every heard in entries[..i] { choir.section(heard.song).does_justice_to(heard, book) }
  }

  choir
}

pub fn Choir.audition(edit self, entry: Entry, book: Songbook) {
  spec before = (old self).section(entry.song)

  // Only the throw's own section changes, and only to seat it in place of a worse one.
  claim every song: SongId {
    song == entry.song or @section(song) == (old self).section(song)
  }

  claim every singer in @section(entry.song).singers {
    before.singers.has(singer)
      or (singer.throw == entry.throw and entry.verdict(book) == some(:matched(singer.percent)))
  }

  claim every singer in before.singers {
    @section(entry.song).singers.has(singer)
      or (entry.verdict(book) is some(:matched(percent))
        and percent > singer.percent
        and @section(entry.song).singers.size == 3
        and @section(entry.song).singers[2].percent >= singer.percent)
  }

  claim if before.singers.size == 3 {
    @section(entry.song).singers.size == 3
      and @section(entry.song).singers[2].percent >= before.singers[2].percent
  }

  claim @section(entry.song).does_justice_to(entry, book) or before.has(entry.throw)

  // A throw that's left out changes nothing.
  claim @has(entry) or @section(entry.song) == before

  verdict = entry.verdict(book) else return
  @sections.get_or_insert(entry.song, Section()).audition(entry.throw, verdict)
}

pub fn Choir.section(self, song: SongId) -> Section { @sections.get(song) else Section() }

pub fn Choir.has(self, entry: Entry) -> Bool { @section(entry.song).has(entry.throw) }

pub fn Choir.entries(self) -> List<Entry> {
  // What's saved and replayed is every singer once, and nobody else.
  claim every entry: Entry { result.has(entry) == @section(entry.song).has(entry.throw) }
  claim result.size == @sections.keys().sum(song => @section(song).singers.size)

  @sections.keys()
    .flat_map(song => @section(song).singers.map(singer => Entry { song, throw: singer.throw }))
}
