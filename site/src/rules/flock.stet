// The ballots. Every sheep votes for its own color.
import ./field { Sheep, flock_size }

pub table Color | title: Str {
  black         | "Black"
  white         | "White"
}

pub fn Color.other(self) -> Color {
  if self == :black { :white } else { :black }
}

pub type Flock { pub readonly colors: List<Color> } where colors.size == flock_size

pub fn Flock.new(color_of: fn(Sheep) -> Color) -> Flock {
  Flock { colors: List.filled_by(flock_size, sheep => color_of(sheep)) }
}

pub fn Flock.votes(self, color: Color) -> Int { @colors.count(wool => wool == color) }

pub fn Flock.paint(edit self, sheep: Sheep, color: Color) {
  claim @colors[sheep] == color
  claim every other in 0..flock_size { other == sheep or @colors[other] == old @colors[other] }

  @colors[sheep] = color
}

pub fn Flock.swapped(self) -> Flock { Flock(sheep => @colors[sheep].other()) }

// A "b" or a "w" for each sheep.
pub fn Flock.letters(self) -> Text {
  @colors.map(color => if color == :black { "b" } else { "w" }).join("")
}

pub fn Flock.from_letters(letters: Str) -> Flock? {
  if letters.size != flock_size or letters.bytes.any(letter => letter is not 'b' | 'w') {
    return none
  }

  Flock(sheep => if letters[sheep] == 'b' { :black } else { :white })
}
