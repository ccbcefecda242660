// Where the names go on the map.
import ../land/landmark { Place }
import ./viewport { Viewport }

// About how much room a name needs, in pixels, with a margin so that the map isn't smothered.
const letter_width = 9.0
const line_height = 64.0
const most_labels = 8

pub data Label { key id: Int, name: Text, x: F64, y: F64, is_water: Bool }

// The places come in order of importance, and one that would crowd an earlier one is left out.
// So zooming in brings out the lesser names.
pub fn arrange(places: [Place], sight: Viewport) -> List<Label> {
  var labels = List<Label>()
  for place in places {
    if labels.size == most_labels { break }
    (x, y) = sight.pixel_of(place.name_at)
    label = Label {
      id: place.id,
      name: place.name,
      x,
      y,
      is_water: place.kind is :pit(_) | :whirlpool,
    }

    is_in_view = 0 < x < sight.width and 0 < y < sight.height
    if is_in_view and not labels.any(other => label.crowds(other)) { labels.push(label) }
  }

  labels.sorted_by(label => label.id)
}

fn Label.crowds(self, other: Label) -> Bool {
  (@x - other.x).abs() < F64(@name.size + other.name.size) * letter_width / 2
    and (@y - other.y).abs() < line_height
}
