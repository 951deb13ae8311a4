// Reads what the page shows, for the page tests.
import test_tabs { BrowserTab, css }

// What the elements that match a selector say, with every space made a plain one.
pub fn lines(tab: BrowserTab, selector: Str) -> List<Text> {
  tab.texts(css(selector)).map(text => text.replace("\u{a0}", " "))
}

pub fn line(tab: BrowserTab, selector: Str) -> Text { lines(tab, selector).join(" ") }

// The headline and the band, as in "Wait. 40.0085 mm 40.0230 mm".
pub fn answer(tab: BrowserTab) -> Text { line(tab, ".headline, #doubts b") }

// `screen` writes a field as <Name: "value">, and a number's name ends with its unit.
pub fn number_fields(tab: BrowserTab) -> List<Text> {
  names = tab.screen().split('<').list()[1..].map(rest => "{rest.cut(':').0}")
  names.filter(name => name.ends_with(")"))
}

// It writes a button as [Name], or as [Name, disabled].
pub fn button_names(tab: BrowserTab) -> List<Text> {
  tab.screen().split('[').list()[1..].map(rest => "{rest.cut(']').0.cut(',').0}")
}

// Each row of the table in a section, with bars between its cells.
pub fn table_rows(tab: BrowserTab, section: Str) -> List<Text> {
  lines(tab, "{section} td").chunks(tab.count(css("{section} th"))).map(row => row.join(" | "))
}

// A coordinate of a shape in a figure.
pub fn coordinate(tab: BrowserTab, selector: Str, name: Str) -> F64 {
  tab.attribute(css(selector), name)?.to_float() else panic("the shape has no such coordinate")
}

// The word that follows some others in a sentence. It's none if they aren't there.
pub fn word_after(sentence: Str, words: Str) -> Text? {
  (try sentence.cut_text(" {words} ").1).cut(' ').0
}
