// How names and choices are written in requests and replies.
import error
import json { Json }
import unicode
import ./choices { Choices, Item, Overrides, Section }

// ## Names

// Any name that a profile or a model may have. Earlier builds stored such names, in reports too, so
// a stricter rule belongs in `NewName`.
pub type Name = Text
  where is_name(it), "has to be 1 to 100 characters that can go in a path, with no slash"

fn is_name(text: Str) -> Bool {
  if not (1 <= text.char_count() <= 100) or text == "." or text == ".." { return false }
  text.chars.all(c => c is not '/' | '\\' and not c.is_unsafe_to_print())
}

// What a new profile or model may be called. A refusal gives the first rule that's broken.
pub type NewName = Name
  where is_routable(it), "would be taken for something else in a path",
    has_no_stray_space(it), "can't begin or end with a space, or have an invisible character"

// The router refuses a dot segment beside a semicolon too, and takes U+FFFD for a bad escape.
fn is_routable(text: Str) -> Bool {
  text != "\u{fffd}" and text.split(';').all(piece => piece != "." and piece != "..")
}

// Such a name would look like another. Those four are the soft hyphen and the zero-width spaces.
fn has_no_stray_space(text: Str) -> Bool {
  unicode.trim(text) == text
    and text.chars.all(c => c is not '\u{ad}' | '\u{200b}' | '\u{2060}' | '\u{feff}')
}

// Refuses `name` as a request's `field` would be refused, if that were a `NewName`. It's read as
// JSON because `NewName.of` doesn't say which rule was broken.
pub fn check_new_name(field: Str, name: Name) {
  _ = json.decode<NewName>(json.quote(name)) catch e {
    fail error.with_field(error.new_with_cause(400, e.reason_as_sentence(), :invalid), field)
  }
}

// ## Choices

type ItemName = Text where 1 <= it.size <= 200
type Value = Text where it.size <= 500

// Each program's version or each setting's value, by its name. A null leaves it out.
pub type Values = Map<ItemName, Value?>

pub data Listing is Json { programs: Values = Map(), settings: Values = Map() }

// What's listed for `item`. That's none if it isn't listed, and some(none) for a null.
pub spec fn Listing.get(self, item: Item) -> Text?? {
  match item.section {
    :program => listed(@programs, item.name)
    :setting => listed(@settings, item.name)
  }
}

spec fn listed(values: Values, name: Text) -> Text?? {
  if 1 <= name.size <= 200 and values.has(name) { some(values[name]) } else { none }
}

pub fn Listing.overrides(self) -> Overrides {
  claim every item: Item { result.get(item) == @get(item) }

  var overrides = Overrides()
  add_values(edit overrides, :program, @programs)
  add_values(edit overrides, :setting, @settings)
  overrides
}

fn add_values(edit overrides: Overrides, section: Section, values: Values) {
  claim every item: Item {
    is_added = item.section == section and listed(values, item.name) is not none
    overrides.get(item)
      == if is_added { listed(values, item.name) } else { (old overrides).get(item) }
  }

  for name, value in values {
    invariant every item: Item {
      is_added = item.section == section
        and listed(values, item.name) is not none
        and not _rest.has(item.name)
      overrides.get(item)
        == if is_added { listed(values, item.name) } else { (old overrides).get(item) }
    }

    overrides[Item { section, name }] = value
  }
}

pub fn Listing.of(overrides: Overrides) -> Listing {
  claim every item: Item { result.get(item) == overrides.get(item) }

  Listing { programs: values_in(overrides, :program), settings: values_in(overrides, :setting) }
}

pub fn Listing.of_choices(all: Choices) -> Listing {
  claim every item: Item {
    result.get(item) == if all.has(item) { some(all.get(item)) } else { none }
  }

  Listing.of(choices.difference(Choices(), all))
}

fn values_in(overrides: Overrides, section: Section) -> Values {
  claim every item: Item {
    if item.section == section { listed(result, item.name) == overrides.get(item) }
  }

  items = overrides.keys().filter(item => item.section == section).sorted_by(item => item.name[..])
  Map.of(items, item => (copy item.name, copy overrides[item]))
}
