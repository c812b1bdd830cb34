{"boxes":{"B-a":{"id":"B-a","order":1,"is_regrouped":false,"plan":{"owner":"ann","island":"Grenada","mode":"sea","rate":{"per_box":15.00,"per_kg":1.20,"cm3_per_kg":6000,"max_grams":70000,"carton_grams":1000,"carton_cm3":400000},"items":[{"parcel":{"id":"P1","owner":"ann","island":"Grenada","received_at":"2026-12-30T15:14:25.000Z","grams":20000,"cm":{"length":20,"width":10,"height":10},"sea_only":false},"grams":20000},{"parcel":{"id":"P2","owner":"ann","island":"Grenada","received_at":"2026-12-30T15:14:25.000Z","grams":20000,"cm":{"length":20,"width":10,"height":10},"sea_only":false},"grams":20000}]},"stage":{"unpacked":{"at":"2027-01-07T23:14:25.570949Z","missing":[],"strays":[],"grounded":[],"readdressed":[],"stopped":[],"overweight":75400}},"voided":[],"marked":[],"readdressed":[],"stopped":[]},"B-b":{"id":"B-b","order":1,"is_regrouped":true,"plan":{"owner":"ann","island":"Grenada","mode":"sea","rate":{"per_box":15.00,"per_kg":1.20,"cm3_per_kg":6000,"max_grams":70000,"carton_grams":1000,"carton_cm3":400000},"items":[{"parcel":{"id":"P1","owner":"ann","island":"Grenada","received_at":"2026-12-30T15:14:25.000Z","grams":20000,"cm":{"length":20,"width":10,"height":10},"sea_only":false},"grams":37200,"failures":{"setbacks":1,"last_box_size":2}}]},"stage":{"unpacked":{"at":"2027-01-07T23:14:25.586414Z","missing":[],"strays":[],"grounded":[],"readdressed":[],"stopped":[]}},"voided":["B-b-1"],"marked":[],"readdressed":[],"stopped":[]},"B-c":{"id":"B-c","order":1,"is_regrouped":true,"plan":{"owner":"ann","island":"Grenada","mode":"sea","rate":{"per_box":15.00,"per_kg":1.20,"cm3_per_kg":6000,"max_grams":70000,"carton_grams":1000,"carton_cm3":400000},"items":[{"parcel":{"id":"P2","owner":"ann","island":"Grenada","received_at":"2026-12-30T15:14:25.000Z","grams":20000,"cm":{"length":20,"width":10,"height":10},"sea_only":false},"grams":37200,"failures":{"setbacks":1,"last_box_size":2}}]},"stage":{"ready":[{"reference":"B-c-1","packed":{"revision":1,"parcels":[{"id":"P2","sea_only":false}],"grams":55400,"cm":{"length":20,"width":10,"height":10}}},{"tracking":"T2","cents":11580}]},"voided":[],"marked":[],"readdressed":[],"stopped":[]}},"latest_box":{"P1":"B-b","P2":"B-c"},"marked":[],"unreported":[],"quoted":[[1,{"air":{"per_box":8.00,"per_kg":4.50,"cm3_per_kg":5000},"sea":{"per_box":15.00,"per_kg":1.20,"cm3_per_kg":6000}}]]}
