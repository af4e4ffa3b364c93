// Writes frames in place, a byte at a time, as an importer would. `stet prove` covers this file
// too, so it fails here if the package's claims ever leave something for an importer to prove.
import cactus { Region }

fn main() {
  var region = Region.new(1024)
  trunk = region.new_branch()
  edit word = region.allocate(trunk, 6)
  for at, letter in "noctem".bytes { word[at] = letter }

  fork = region.fork(trunk)
  region.push(fork, "notte")
  for at, letter in "noche".bytes { region.edit_top(fork)[at] = letter }

  words = region.oldest_first(fork).map(frame => frame.utf8_lossy()).join(" ")
  if words != "noctem noche" { panic("the fork sees {words}") }
}
