{"boxes":{"B-a":{"id":"B-a","order":1,"is_regrouped":false,"plan":{"owner":"ann","island":"Grenada","mode":"air","rate":{"per_box":8.00,"per_kg":4.50,"cm3_per_kg":5000,"max_grams":30000,"carton_grams":500,"carton_cm3":150000},"items":[{"parcel":{"id":"P1","owner":"ann","island":"Grenada","received_at":"2026-12-30T15:14:25.000Z","grams":2000,"cm":{"length":20,"width":10,"height":10},"sea_only":false},"grams":2000},{"parcel":{"id":"P2","owner":"ann","island":"Grenada","received_at":"2026-12-30T15:14:25.000Z","grams":2000,"cm":{"length":20,"width":10,"height":10},"sea_only":false},"grams":2000}]},"stage":"packing","voided":["B-a-1"],"marked":[],"readdressed":[],"stopped":["P1"]}},"latest_box":{"P1":"B-a","P2":"B-a"},"marked":[],"unreported":[],"quoted":[[1,{"air":{"per_box":8.00,"per_kg":4.50,"cm3_per_kg":5000},"sea":{"per_box":15.00,"per_kg":1.20,"cm3_per_kg":6000}}]]}
