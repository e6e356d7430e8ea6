// What makes two names the same, for volunteers and materials alike.
import unicode

// Two names are the same if they have the same key. It ignores case, and whether an accented letter
// was typed as one character or two. The report prints the spelling.
pub type Name { pub readonly key: Text, pub readonly spelling: Text }
  claim @key == unicode.name_key(@spelling)

pub fn Name.new(spelling: Str) -> Name { Name { key: unicode.name_key(spelling), spelling } }

pub fn read_name(text: Str) -> Name? {
  if text.is_empty() { none } else { Name(text) }
}

// Every spelling of a name gets the resamples' draws of its lower-case one. The draws can't use the
// key for that, since it writes every Greek sigma as σ, and so "νίκος" would get other figures.
// Lowering a capital sigma gives back the ς that ends a word.
pub fn Name.in_lower_case(self) -> Text { unicode.lower(@key.replace("σ", "Σ")) }

// The names that a file has, once each.
pub type Names { by_key: Map<Text, Name> }

pub fn Names.new() -> Names { Names { by_key: Map() } }

// Returns the name's key. The spelling that's kept is the one that sorts first, and not the first
// in the file, so that the order of the rows doesn't matter.
pub fn Names.add(edit self, take name: Name) -> Text {
  edit kept = @by_key.get_or_insert_by(name.key, () => name)
  if name.spelling < kept.spelling { kept = copy name }
  name.key
}

pub fn Names.in_order(self) -> List<Name> { @by_key.values().sorted_by(name => name.key[..]) }
