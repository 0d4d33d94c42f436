// Choices and catalogs for the tests.
import ./catalog { Catalog }
import ./choices { Choices, Item, Overrides }

// "mail=2 game=-" has version 2 of the program mail, and leaves game out.
pub fn overrides_of(text: Str) -> Overrides {
  Map.of_pairs(text.words().map(word => {
    (name, value) = word.cut('=')
    choice: Text? = if value is some(version) and version != "-" { copy version } else { none }
    (Item { section: :program, name }, choice)
  }))
}

pub fn choices_of(text: Str) -> Choices {
  Map.of_pairs(overrides_of(text).map((item, choice) => {
    (copy item, copy choice else panic("final choices leave nothing out"))
  }))
}

// base has office, which has the models desk and tower. solo is a model with no parent.
pub fn sample() -> Catalog {
  var catalog = Catalog()
  catalog.add(:profile, "base", none, overrides_of("browser=1 game=1"))
  catalog.add(:profile, "office", "base", overrides_of("game=- mail=1"))
  catalog.add(:model, "desk", "office", overrides_of("browser=2"))
  catalog.add(:model, "tower", "office", overrides_of("game=1"))
  catalog.add(:model, "solo", none, overrides_of("browser=2"))
  catalog
}

pub fn has_node(catalog: Catalog, name: Str, parent: Text?, overrides: Str) -> Bool {
  catalog.nodes[name].parent == parent and catalog.nodes[name].overrides == overrides_of(overrides)
}
