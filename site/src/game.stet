// The song that's being practiced, and what the player has set up for it.
import ./solo { Throw }
import ./songs { Song }

// Each song keeps its own setup, so coming back to one carries on where it was left.
data Practice { throw: Throw = songs.first_throw }

pub var song = Song.first_flight
var practices = List.filled(Song.all.size, Practice {})

pub live throw = @practices[Int(@song)].throw

pub fn choose(choice: Song) { @song = choice }
