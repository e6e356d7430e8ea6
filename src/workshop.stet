// The lines that the workshop can make, and the CSV file that lists them.
import unicode
import ./height { Height }
import ./sheet { Names }

pub type Heights = List<Height> where it.size > 0

// Returns the heights once each, lowest first, or none if there aren't any.
pub fn heights_of(take heights: List<Height>) -> Heights? {
  heights.sort()
  heights.dedup()
  Heights.of(heights)
}

pub data Listing { material: Text, heights: Heights }

pub type Workshop =
  | any_material(Heights)
  | listed(Map<Text, Listing>)  // by the key of each material's name, and in that order

pub spec fn Workshop.makes(self, material: Str, line: Height) -> Bool {
  match self {
    :any_material(heights) => heights.has(line)
    :listed(listings) => {
      listings.get(unicode.name_key(material)) is some(listing) and listing.heights.has(line)
    }
  }
}

// Returns no heights if the workshop doesn't make the material.
pub fn Workshop.heights_in(self, material: Str) -> List<Height> {
  claim every line: Height { result.has(line) == @makes(material, line) }

  match self {
    :any_material(heights) => heights
    :listed(listings) => listings.get(unicode.name_key(material))?.heights else []
  }
}

pub fn read_list(text: Str) -> Workshop {
  var names = Names(), made = Map<Text, List<Height>>()
  sheet.each_row(text, [:material, :made_height], row => {
    key = names.add(row.read_cell(:material, sheet.read_name))
    made.get_or_insert(key, []).push(row.read_cell(:made_height, height.read_exact))
  })

  if made.is_empty() { fail sheet.Problem.no_lines }

  var listings = Map<Text, Listing>()
  for name in names.in_order() {
    heights = heights_of(made[name.key]) else panic("a name comes with a height")
    listings[name.key] = Listing { material: name.value, heights }
  }

  :listed(listings)
}
