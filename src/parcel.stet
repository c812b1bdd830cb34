// What the warehouse knows about a parcel, and the units that it's measured in.
import json { Json }

// A name comes from a server and goes into reports, so it can't hold control characters.
pub type Name = Text where is_name(it), "can't be blank or hold control characters"
pub type ParcelId = Name

// These limits are far beyond any freight container. They keep prices from overflowing.
pub type Grams = Int where 1 <= it <= 1_000_000_000
pub type Centimeters = Int where 1 <= it <= 2_000

pub data Dimensions is Json { length: Centimeters, width: Centimeters, height: Centimeters }

pub data Parcel is Json {
  id: ParcelId,
  owner: Name,
  island: Name,
  received_at: Moment,
  grams: Grams,
  cm: Dimensions,
  sea_only: Bool,  // It has no default, so that a parcel can't fly because its mark was left out.
}

// What an entry on the shelf says of where a parcel is to go, and how. A bad entry may say less.
pub data Sighting { id: ParcelId, owner: Name?, island: Name?, sea_only: Bool }

pub fn Parcel.sighting(self) -> Sighting {
  Sighting { id: @id, owner: @owner, island: @island, sea_only: @sea_only }
}

fn is_name(text: Str) -> Bool {
  not text.is_blank() and not text.chars.any(char => char.is_unsafe_to_print())
}

pub fn Dimensions.cm3(self) -> Size { @length * @width * @height }

expect is_name("Zoë Baptiste") and not is_name(" ") and not is_name("P1\u{1b}[2J")
