// A hint for the planner's eye. Nothing is ever paired because of it.
import text_search

pub fn look_alike(first: Str, second: Str) -> Bool {
  others = telling_words(second)
  telling_words(first).any(word => others.has(word))
}

// These describe so many supplies that sharing one means nothing.
const common_words: List<Text> = ["and", "disposable", "for", "pair", "plastic", "sterile", "with"]

// The words that could tell what kind of product this is, without their plural endings.
fn telling_words(name: Str) -> List<Text> {
  folded = text_search.fold(name).replace(",", " ")
  words = folded.words().list().filter(word => word.size >= 3 and not common_words.has(word))
  words.map(word => Text(word.strip_suffix("s") else word))
}

expect look_alike("Paper towel", "TOWELS, hand")
expect not look_alike("Sterile drape", "Sterile gloves")
expect not look_alike("Gauze 10 cm", "Tape 10 cm")
