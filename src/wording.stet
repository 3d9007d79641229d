// What the words on a line of an export say about it.
import unicode

const total_words: List<Text> = ["total", "totals", "subtotal", "subtotals"]
const linking_words: List<Text> = ["sub", "grand", "for"]
const net_words: List<Text> = ["net", "surplus", "deficit", "excess"]

pub fn says_total(text: Str) -> Bool { words(text).any(word => total_words.has(word)) }

pub fn says_net(text: Str) -> Bool { words(text).any(word => net_words.has(word)) }

// Returns what a line is about, which is "police" for both "POLICE:" and "Sub-total for Police".
pub fn subject(name: Str) -> Text {
  words(name).filter(word => not total_words.has(word) and not linking_words.has(word)).join(" ")
}

pub fn words(text: Str) -> List<Text> {
  unicode
    .split_where(text, char => not unicode.is_letter(char) and not unicode.is_digit(char))
    .filter(word => not word.is_empty())
    .map(word => unicode.lower(word))
}
