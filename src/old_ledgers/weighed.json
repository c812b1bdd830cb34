{"boxes":{"B-a":{"id":"B-a","order":1,"is_regrouped":false,"plan":{"owner":"ann","island":"Grenada","mode":"air","rate":{"per_box":8.00,"per_kg":4.50,"cm3_per_kg":5000,"max_grams":30000,"carton_grams":500,"carton_cm3":150000},"items":[{"parcel":{"id":"P1","owner":"ann","island":"Grenada","received_at":"2026-12-30T16:03:13.000Z","grams":2000,"cm":{"length":20,"width":10,"height":10},"sea_only":false},"grams":2000},{"parcel":{"id":"P2","owner":"ann","island":"Grenada","received_at":"2026-12-30T16:03:13.000Z","grams":100,"cm":{"length":20,"width":10,"height":10},"sea_only":false},"grams":100}]},"stage":{"unpacked":{"at":"2027-01-08T00:03:13.531369Z","missing":[],"strays":[],"grounded":[],"readdressed":[],"stopped":[],"overweight":30400}},"voided":[],"marked":[],"readdressed":[],"stopped":[]},"B-b":{"id":"B-b","order":1,"is_regrouped":true,"plan":{"owner":"ann","island":"Grenada","mode":"air","rate":{"per_box":8.00,"per_kg":4.50,"cm3_per_kg":5000,"max_grams":30000,"carton_grams":500,"carton_cm3":150000},"items":[{"parcel":{"id":"P1","owner":"ann","island":"Grenada","received_at":"2026-12-30T16:03:13.000Z","grams":2000,"cm":{"length":20,"width":10,"height":10},"sea_only":false},"grams":28477,"failures":{"setbacks":1,"last_box_size":2}}]},"stage":{"unpacked":{"at":"2027-01-08T00:03:13.548913Z","missing":[],"strays":[],"grounded":[],"readdressed":[],"stopped":["P1"]}},"voided":["B-b-1"],"marked":[],"readdressed":[],"stopped":["P1"],"weighed":2400},"B-c":{"id":"B-c","order":1,"is_regrouped":true,"plan":{"owner":"ann","island":"Grenada","mode":"air","rate":{"per_box":8.00,"per_kg":4.50,"cm3_per_kg":5000,"max_grams":30000,"carton_grams":500,"carton_cm3":150000},"items":[{"parcel":{"id":"P2","owner":"ann","island":"Grenada","received_at":"2026-12-30T16:03:13.000Z","grams":100,"cm":{"length":20,"width":10,"height":10},"sea_only":false},"grams":1424,"failures":{"setbacks":1,"last_box_size":2}}]},"stage":{"ready":[{"reference":"B-c-1","packed":{"revision":1,"parcels":[{"id":"P2","sea_only":false}],"grams":28400,"cm":{"length":20,"width":10,"height":10}}},{"tracking":"T2","cents":6180}]},"voided":[],"marked":[],"readdressed":[],"stopped":[],"weighed":28400},"B-d":{"id":"B-d","order":2,"is_regrouped":false,"plan":{"owner":"ann","island":"Grenada","mode":"air","rate":{"per_box":8.00,"per_kg":4.50,"cm3_per_kg":5000,"max_grams":30000,"carton_grams":500,"carton_cm3":150000},"items":[{"parcel":{"id":"P1","owner":"ann","island":"Grenada","received_at":"2026-12-30T16:03:13.000Z","grams":2000,"cm":{"length":20,"width":10,"height":10},"sea_only":false},"grams":1900,"failures":{"setbacks":1,"last_box_size":1},"weighed":1900}]},"stage":"packing","voided":[],"marked":[],"readdressed":[],"stopped":[]}},"latest_box":{"P1":"B-d","P2":"B-c"},"marked":[],"unreported":[],"quoted":[[1,{"air":{"per_box":8.00,"per_kg":4.50,"cm3_per_kg":5000},"sea":{"per_box":15.00,"per_kg":1.20,"cm3_per_kg":6000}}],[2,{"air":{"per_box":8.00,"per_kg":4.50,"cm3_per_kg":5000},"sea":{"per_box":15.00,"per_kg":1.20,"cm3_per_kg":6000}}]],"mishaps":[]}
