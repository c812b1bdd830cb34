// The tariff and the parcels that the tests share.
import ./parcel { Dimensions, Grams, Parcel }
import ./plan { Item, Plan }
import ./repack { Content, Packed }
import ./requests { Requests }
import ./tariff { Rate, Tariff }

pub const air = Rate {
  per_box: 8.00,
  per_kg: 4.50,
  cm3_per_kg: 5000,
  max_grams: 30_000,
  carton_grams: 500,
  carton_cm3: 150_000,
}

pub const sea = Rate {
  per_box: 15.00,
  per_kg: 1.20,
  cm3_per_kg: 6000,
  max_grams: 70_000,
  carton_grams: 1000,
  carton_cm3: 400_000,
}

pub const usual_tariff = Tariff { hold_days: 7, air, sea }

// A simulated machine's clock starts here too.
pub fn today() -> Moment { Moment.from_seconds(1_803_891_600) }

// A small parcel for Grenada that has waited long enough, unless `days` says otherwise.
pub fn sample(
  id: Str,
  grams: Grams,
  owner: Str = "ann",
  days: Int = 8,
  sea_only: Bool = false,
) -> Parcel {
  cm = Dimensions { length: 20, width: 10, height: 10 }
  Parcel { id, owner, island: "Grenada", received_at: today() - 24h * days, grams, cm, sea_only }
}

// The plan for parcels that fit in one box.
pub fn plan_of(parcels: [Parcel]) -> Plan { plan_of_items(parcels.map(parcel => Item(parcel))) }

pub fn plan_of_items(
  items: [Item],
  tariff: Tariff = usual_tariff,
  wanted: Requests = Requests(),
) -> Plan {
  [only] = plan.pack(items, tariff, wanted).plans else panic("expected one box")
  only
}

// A box of 5 kg by size, with these parcels in it. Those that end in ! are marked for sea freight.
pub fn packed(ids: Str, grams: Grams = 3000, revision: Size = 1) -> Packed {
  parcels = ids.words().map(id => Content { id: id.trim_suffix("!"), sea_only: id.ends_with("!") })
  Packed { revision, parcels, grams, cm: Dimensions { length: 50, width: 25, height: 20 } }
}
