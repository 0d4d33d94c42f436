// How names and choices are written in requests and replies.
import json { Json }
import ./choices { Choices, Item, Overrides, Section }

pub type Name = Text
  where is_name(it), "has to be 1 to 100 characters that can go in a path, with no slash"

fn is_name(text: Str) -> Bool {
  if not (1 <= text.char_count() <= 100) or text == "." or text == ".." { return false }
  text.chars.all(c => c is not '/' | '\\' and not c.is_unsafe_to_print())
}

type ItemName = Text where 1 <= it.size <= 200
type Value = Text where it.size <= 500

// Each program's version or each setting's value, by its name. A null leaves it out.
pub type Values = Map<ItemName, Value?>

pub data Listing is Json { programs: Values = Map(), settings: Values = Map() }

pub fn Listing.overrides(self) -> Overrides {
  var overrides = Overrides()
  for name, value in @programs { overrides[Item { section: :program, name }] = value }
  for name, value in @settings { overrides[Item { section: :setting, name }] = value }
  overrides
}

pub fn Listing.of(overrides: Overrides) -> Listing {
  Listing { programs: values_in(overrides, :program), settings: values_in(overrides, :setting) }
}

pub fn Listing.of_choices(all: Choices) -> Listing {
  Listing.of(choices.difference(Choices(), all))
}

fn values_in(overrides: Overrides, section: Section) -> Values {
  items = overrides.keys().filter(item => item.section == section).sorted_by(item => item.name[..])
  Map.of(items, item => (copy item.name, copy overrides[item]))
}
