// What the warehouse says of a box, and how that differs from the plan.
import json { Json }
import ./parcel { Dimensions, Grams, ParcelId }
import ./plan { Plan }

pub type Repack = working | short(Short) | packed(Packed) | departed | canceled
pub Repack is Json { tag = :member("state") }

pub data Short { missing: List<ParcelId> } where not missing.is_empty()

// The warehouse raises the revision whenever anything else here changes.
pub data Packed is Json { revision: Size, parcels: List<Content>, grams: Grams, cm: Dimensions }
pub data Content { id: ParcelId, sea_only: Bool }

// Says whether the box may be labeled as it was packed.
pub fn Packed.follows(self, plan: Plan) -> Bool {
  // A box that passes holds nothing of another customer's, and nothing marked if it's to fly.
  claim if result {
    every found in @parcels {
      (plan.mode is :sea or not found.sea_only) and any item in plan.items {
        item.parcel.id == found.id and item.parcel.owner == plan.owner
      }
    }
  }

  // It's within the weight limit, and lacks no parcel.
  claim if result {
    @grams <= plan.rate.max_grams and every item in plan.items {
      any found in @parcels { found.id == item.parcel.id }
    }
  }

  // Nothing else counts against a box.
  claim result
    or @grams > plan.rate.max_grams
    or (any found in @parcels {
      plan.mode is :air and found.sea_only
        or every item in plan.items { item.parcel.id != found.id }
    })
    or any item in plan.items {
      every found in @parcels { found.id != item.parcel.id }
    }

  @grams <= plan.rate.max_grams
    and plan.items.all(item => @parcels.any(found => found.id == item.parcel.id))
    and @parcels.all(found => plan.items.any(item => item.parcel.id == found.id))
    and not @would_fly_marked(plan)
}

pub fn Packed.would_fly_marked(self, plan: Plan) -> Bool {
  plan.mode is :air and @parcels.any(found => found.sea_only)
}

pub fn Packed.missing(self, plan: Plan) -> List<ParcelId> {
  plan.parcel_ids().filter(id => not @parcels.any(found => found.id == id))
}

pub fn Packed.strays(self, plan: Plan) -> List<ParcelId> {
  planned = plan.parcel_ids()
  @parcels.map(found => found.id).filter(id => not planned.has(id))
}

pub fn Packed.overweight(self, plan: Plan) -> Grams? {
  if @grams > plan.rate.max_grams { @grams } else { none }
}

// The box's weight with its carton, if it was to hold one parcel and holds just that.
pub fn Packed.gross_alone(self, plan: Plan) -> Grams? {
  ([found], [item]) = (@parcels, plan.items) else return none
  if found.id == item.parcel.id { @grams } else { none }
}

// Why a box has to be unpacked. If nothing was found wrong, the warehouse canceled it.
pub data Findings is Json {
  at: Moment,
  missing: List<ParcelId> = [],
  strays: List<ParcelId> = [],       // These are in the box, but not in its plan.
  grounded: List<ParcelId> = [],     // These were to fly, but have been marked for sea freight.
  readdressed: List<ParcelId> = [],  // These have been listed with another owner or island.
  stopped: List<ParcelId> = [],
  overweight: Grams? = none,
}
