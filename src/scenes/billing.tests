// A slow model of the charges, which shares no code with the program's.
import server/scenarios { Peers }
import ./servers { FakeServers, Sold }

with scenarios, Peers = FakeServers {}

// In cents.
pub data Terms { per_box: u16, per_kg: u16, cm3_per_kg: SmallDivisor }
pub type SmallDivisor = Int where 100 <= it <= 10_000

const usual_air = Terms { per_box: 800, per_kg: 450, cm3_per_kg: 5000 }
const usual_sea = Terms { per_box: 1500, per_kg: 120, cm3_per_kg: 6000 }

// Works out in cents, from the tariff's words, what a customer owes for the labels that are valid.
pub fn owed_by(owner: Str, air: Terms = usual_air, sea: Terms = usual_sea) -> Int {
  price_of(Peers.valid_labels().filter(label => label.recipient == owner), air, sea)
}

fn price_of(labels: [Sold], air: Terms = usual_air, sea: Terms = usual_sea) -> Int {
  var cents = 0
  for label in labels {
    Terms { per_box, per_kg, cm3_per_kg } = if label.service == "air" { air } else { sea }
    var kg = 0
    while kg * 1000 < label.grams
        or kg * cm3_per_kg < label.cm.length * label.cm.width * label.cm.height {
      kg += 1
    }

    cents += per_box + per_kg * kg
  }

  cents
}
