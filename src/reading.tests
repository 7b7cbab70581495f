// Reads a screen or a report as a person would, wherever its lines happen to break.
import ./blocks { Block }

// The words on one line, without a screen's border or scroll bar.
pub fn unwrapped(text: Str) -> Text {
  text.replace("│", " ").replace("┃", " ").words().list().join(" ")
}

pub fn words_in(report: [Block]) -> Text { unwrapped(blocks.to_text(report)) }

// All that follows the first place that has these words.
pub fn after(words: Str, text: Str) -> Text {
  unwrapped(text).cut_text(" {words} ").1 else panic("it doesn't say {words}")
}

// It leaves out the period that ends a sentence.
pub fn word_after(words: Str, text: Str) -> Text { after(words, text).cut(' ').0.trim_suffix(".") }

pub fn number_after(words: Str, text: Str) -> Int {
  word_after(words, text).replace(",", "").to_int() else panic("no number follows {words}")
}

pub fn failed_checks(text: Str) -> List<Str> {
  ["Sample", "Duration", "Traffic split"].filter(name => text.contains("✗ {name}:"))
}
