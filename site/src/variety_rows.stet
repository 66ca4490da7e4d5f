// What the tables of varieties have in common. A row carries all that its cells draw.
import fields
import extra/data_table { Column, column }
import ../../src/crops { Crop }
import ./result_parts { VarietyName }

// Which variety a row is about. Each table's row has one, called `variety`.
pub data RowVariety {
  id: Text,
  crop_id: Text,
  crop: Text,
  name: Text,
  other_names: List<Text> = [],
  all_names: Text,  // What's sorted, searched and downloaded.
}

// No column reads the list, and leaving it out keeps the page smaller.
pub RowVariety is fields.Fields { skip other_names }

pub fn RowVariety.new(crop: Crop, name_key: Str, name: Str, other_names: [Text]) -> RowVariety {
  RowVariety {
    id: "{crop.id} {name_key}",
    crop_id: crop.id,
    crop: crop.name,
    name,
    other_names,
    all_names: ([Text(name)] + other_names).join(" / "),
  }
}

pub const names_field = "variety.all_names"

pub fn names_column() -> Column { column(names_field, "Variety", cell_class: "card-top wrap") }

pub fn crop_column() -> Column { column("variety.crop", "Crop", filter: true) }

pub view NamesCell(variety: RowVariety) {
  <VarietyName crop_id={variety.crop_id} name={variety.name} other_names={variety.other_names}/>
}
