// Finds the shortest chain of sound changes from a Latin word to a Spanish one. Each partial
// derivation is a branch, and each of its steps is a frame: the change's number, and then the word.
import cactus { Branch, Region }

type Position = anywhere | initial | final | between_vowels

// None of these makes a word longer, so a search runs out of new words.
table Change | before: Str | after: Str | position: Position | title: Str {
  loss_of_m  | "m"         | ""         | :final             | "final m is lost"
  lowering   | "u"         | "o"        | :anywhere          | "u lowers to o"
  voicing_p  | "p"         | "b"        | :between_vowels    | "p is voiced between vowels"
  voicing_t  | "t"         | "d"        | :between_vowels    | "t is voiced between vowels"
  voicing_c  | "c"         | "g"        | :between_vowels    | "c is voiced between vowels"
  vocalizing | "ct"        | "it"       | :anywhere          | "c becomes a glide before t"
  palatal_t  | "it"        | "ch"       | :between_vowels    | "the glide palatalizes t"
  palatal_l  | "li"        | "j"        | :between_vowels    | "li becomes j"
  aspiration | "f"         | "h"        | :initial           | "initial f weakens to h"
}

fn is_vowel(letter: u8?) -> Bool { letter is some('a' | 'e' | 'i' | 'o' | 'u') }

fn Change.applies_at(self, word: [u8], at: Size) -> Bool {
  end = at + @before.size
  word[at..].starts_with(@before) and match @position {
    :anywhere => true
    :initial => at == 0
    :final => end == word.size
    :between_vowels => is_vowel(word.get(at - 1)) and is_vowel(word.get(end))
  }
}

fn Change.apply(self, word: [u8]) -> List<u8> {
  var changed = List<u8>(), at = 0
  while at < word.size {
    if @applies_at(word, at) {
      changed.extend(@after)
      at += @before.size
    } else {
      changed.push(word[at])
      at += 1
    }
  }

  changed
}

// Returns a branch that ends in `target`, and drops all the others that it made.
fn derive(edit region: Region, source: [u8], target: [u8]) -> Branch? {
  root = region.new_branch()
  region.push(root, concat([[0], source]))  // No change led to this word, so the 0 is never read.
  var waiting = Deque<Branch>(), seen = Set<List<u8>>()
  waiting.push_back(root)
  seen.add(copy source)

  while waiting.pop_front() is some(branch) {
    word = copy (region.top(branch) else panic("every branch has the root's frame"))[1..]
    if word == target {
      for other in waiting { region.drop(other) }
      return branch
    }

    for number, change in Change.all {
      changed = change.apply(word)
      if seen.has(changed) { continue }
      child = region.fork(branch)
      region.push(child, concat([[u8(number)], changed]))
      waiting.push_back(child)
      seen.add(changed)
    }

    region.drop(branch)  // Its frames last for as long as any of its children does.
  }

  none
}

fn print_derivation(edit region: Region, source: [u8], target: [u8]) {
  branch = derive(edit region, source, target) else {
    Console.print("no chain of changes leads from {source.utf8_lossy()} to {target.utf8_lossy()}")
    return
  }

  for index, frame in region.oldest_first(branch) {
    word = frame[1..].utf8_lossy()
    Console.print(
      if index == 0 { word } else { "  > {word.pad_end(8)} {Change.all[frame[0]].title}" }
    )
  }

  region.drop(branch)
}

fn main() {
  var region = Region.new(1 << 20, chunk_size: 64)
  for (latin, spanish) in [
    ("lupum", "lobo"),
    ("noctem", "noche"),
    ("filium", "hijo"),
    ("canem", "perro"),
  ] {
    print_derivation(edit region, latin, spanish)
  }

  Console.print("{region.branch_count()} branches and {region.used_bytes()} bytes are still in use")
}
