// A short way to write choices in a test. "office=2 game=-" has version 2 of the program office,
// and leaves game out.
import ./choices { Choices, Item, Overrides }

pub fn overrides_of(text: Str) -> Overrides {
  Map.of_pairs(text.words().map(word => {
    (name, value) = word.cut('=')
    choice: Text? = if value is some(version) and version != "-" { copy version } else { none }
    (Item { section: :program, name }, choice)
  }))
}

pub fn choices_of(text: Str) -> Choices {
  Map.of_pairs(overrides_of(text).map((item, choice) => {
    (copy item, copy choice else panic("final choices leave nothing out"))
  }))
}
