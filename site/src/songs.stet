// The phrases that the player is asked for. Each is the solo of a model throw, so each can be sung.
import json { Json }
import ./flight { Aim, Angle, Speed }
import ./layout { Layout, Wind }
import ./solo { Across, Solo, Spot, Throw, Up }
import ./square { Perch }

pub table Song   | title: Str       | perch: Perch | wind: Wind | model: Throw {
  first_flight   | "First Flight"   | :barrel      | 0          | throw(41, 166, 90, 70)
  boing          | "Boing"          | :balcony     | 0          | throw(-26, 91, 130, 40)
  long_sigh      | "Long Sigh"      | :barrel      | 0          | throw(49, 128, 130, 45)
  hiccup         | "Hiccup"         | :tower       | 0          | throw(-47, 120, 95, 50)
  downstairs     | "Downstairs"     | :balcony     | 0          | throw(13, 117, 135, 90)
  headwind       | "Headwind"       | :balcony     | -4         | throw(28, 77, 70, 45)
  there_and_back | "There and Back" | :tower       | -4         | throw(-17, 90, 115, 80)
  encore         | "Encore"         | :tower       | 4          | throw(-73, 58, 75, 75)
}

pub Song is Json

fn throw(angle: Angle, speed: Speed, across: Across, up: Up) -> Throw {
  Throw { aim: Aim { angle, speed }, listener: Spot { across, up } }
}

// What the player starts each song with.
pub const first_throw = throw(40, 60, 185, 80)

pub fn Song.layout(self) -> Layout { Layout { ..layout.usual(), perch: @perch, wind: @wind } }

pub fn Song.phrase(self) -> Solo { Solo(@layout(), @model) }

pub table tip_for(song: Song) -> Str {
  :first_flight   => "A hard throw squeaks until it slows down, and slides flat as it passes the listener."
  :boing          => "An awning kicks the dart back. A triangle on the chart marks each bounce."
  :long_sigh      => "The dart is slowest at the top of its arc, and drops a register there."
  :hiccup         => "Dive at an awning, and let the kick squeeze out a squeak."
  :downstairs     => "Bounce off the far stall, and climb until there's hardly any breath left."
  :headwind       => "A gentle throw into the wind sings high. The undersides of awnings bounce too."
  :there_and_back => "With the wind at its back, the dart barely hums until it falls."
  :encore         => "Nearly straight down, two bounces, and all the way home against the wind."
}
