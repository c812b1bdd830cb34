// The shop's prices and limits, and what a box costs under them.
import json { Json }
import ./parcel { Grams }

pub type Usd = Decimal(2)
pub type Price = Usd where 0 <= it <= 10_000
pub type Mode = air | sea
pub Mode is Json

// The terms for one way of traveling.
pub data Rate is Json {
  per_box: Price,
  per_kg: Price,
  cm3_per_kg: Divisor,  // The space that's billed as one kilogram.
  max_grams: Grams,     // A heavier box is overweight.
  carton_grams: Size,   // What a plan allows for the carton and its padding.
  carton_cm3: Size,     // Parcels are combined only while they fit in this space.
} where carton_grams < max_grams, "carton_grams has to be less than max_grams"

type Divisor = Int where 100 <= it <= 1_000_000

pub data Tariff is Json { hold_days: u16, air: Rate, sea: Rate }

pub fn Tariff.rate(self, mode: Mode) -> Rate {
  match mode {
    :air => @air
    :sea => @sea
  }
}

// The part of a tariff that an order keeps once it's been quoted. The limits are always today's.
pub data PriceList is Json { air: Prices, sea: Prices }
pub data Prices is Json { per_box: Price, per_kg: Price, cm3_per_kg: Divisor }

pub fn PriceList.prices(self, mode: Mode) -> Prices {
  match mode {
    :air => @air
    :sea => @sea
  }
}

pub fn Rate.prices(self) -> Prices {
  Prices { per_box: @per_box, per_kg: @per_kg, cm3_per_kg: @cm3_per_kg }
}

pub fn Rate.with_prices(self, prices: Prices) -> Rate {
  Rate { ..self, per_box: prices.per_box, per_kg: prices.per_kg, cm3_per_kg: prices.cm3_per_kg }
}

pub fn Tariff.price_list(self) -> PriceList { PriceList { air: @air.prices(), sea: @sea.prices() } }

// The most that a box's parcels may weigh, once the carton is allowed for.
pub fn Rate.max_contents(self) -> Grams { @max_grams - @carton_grams }

// The greater of the weight and the size-based weight, rounded up to a whole kilogram.
pub fn Rate.billed_kg(self, grams: Size, cm3: Size) -> Int {
  // The shop never bills less than either weight.
  claim result * 1000 >= grams and result * @cm3_per_kg >= cm3

  // The customer never pays for a kilogram that neither weight calls for.
  claim (result - 1) * 1000 < grams or (result - 1) * @cm3_per_kg < cm3

  max(grams.ceil_div(1000), cm3.ceil_div(@cm3_per_kg))
}

// What the customer pays for a box.
pub data Charge { kg: Int, amount: Usd }

// A box's price, in the README's words.
pub spec fn cents_for(rate: Rate, grams: Int, cm3: Int) -> Int {
  rate.per_box.units + rate.per_kg.units * max(grams.ceil_div(1000), cm3.ceil_div(rate.cm3_per_kg))
}

pub fn Rate.charge(self, grams: Size, cm3: Size) -> Charge {
  claim result.amount.units == cents_for(self, grams, cm3)
  claim result.kg == @billed_kg(grams, cm3)
  claim result.amount.units == @per_box.units + @per_kg.units * result.kg
  claim result.amount >= 0  // The shop never pays anyone to ship.

  kg = @billed_kg(grams, cm3)
  Charge { kg, amount: @per_box + @per_kg * kg }
}
