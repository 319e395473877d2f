// The censuses and command lines that the command's tests share.

pub const three_stems = "species,x,y\noak,5,5\noak,5,6\npine,1,5\n"
pub const size = "--width 10 --height 10"

pub const two_distances = "- --height 20 --up-to 2 --step 1"
pub const close_up = "- --width 1000 --height 1000 --up-to 0.2 --step 0.1"

// Oaks fill a grid on the left, and pines one on the right. The two yews stand side by side.
pub fn two_groves() -> Text {
  var text = "species,x,y\nyew,10,1\nyew,10,1.1\n"
  for x in 0..6 {
    for y in 7..13 { text.add("oak,{3 + x},{y}\npine,{12 + x},{y}\n") }
  }

  text
}

pub const groves = "- --width 20 --height 20 --up-to 3 --step 1 --shuffles 199 --seed 4"

// Returns a species' rows, from places such as "1,2 3,4".
pub fn rows_of(species: Str, places: Str) -> Text {
  places.words().map(place => "{species},{place}\n").join("")
}
