// The lines that the workshop can make, and the CSV file that lists them.
import ./height { Height }
import ./names { Name, Names }
import ./sheet

pub type Heights = List<Height> where it.size > 0

// Returns the heights once each, lowest first, or none if there aren't any.
pub fn heights_of(take heights: List<Height>) -> Heights? {
  heights.sort()
  heights.dedup()
  Heights.of(heights)
}

pub data Listing { material: Name, heights: Heights }

pub type Workshop =
  | any_material(Heights)
  | listed(Map<Text, Listing>)  // by the key of each material's name, and in that order

pub spec fn Workshop.makes(self, material: Name, line: Height) -> Bool {
  match self {
    :any_material(heights) => heights.has(line)
    :listed(listings) => {
      listings.get(material.key) is some(listing) and listing.heights.has(line)
    }
  }
}

// Returns no heights if the workshop doesn't make the material.
pub fn Workshop.heights_in(self, material: Name) -> List<Height> {
  claim every line: Height { result.has(line) == @makes(material, line) }

  match self {
    :any_material(heights) => heights
    :listed(listings) => listings.get(material.key)?.heights else []
  }
}

pub fn read_list(text: Str) -> Workshop {
  var materials = Names(), made = Map<Text, List<Height>>()
  sheet.each_row(text, [:material, :made_height], row => {
    key = materials.add(row.read_cell(:material, names.read_name))
    made.get_or_insert(key, []).push(row.read_cell(:made_height, height.read_exact))
  })

  if made.is_empty() { fail sheet.Problem.no_lines }

  var listings = Map<Text, Listing>()
  for name in materials.in_order() {
    heights = heights_of(made[name.key]) else panic("a name comes with a height")
    listings[name.key] = Listing { material: name, heights }
  }

  :listed(listings)
}
