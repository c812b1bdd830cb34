{"boxes":{"B-a":{"id":"B-a","order":1,"is_regrouped":false,"plan":{"owner":"ann","island":"Grenada","mode":"air","rate":{"per_box":8.00,"per_kg":4.50,"cm3_per_kg":5000,"max_grams":30000,"carton_grams":500,"carton_cm3":150000},"items":[{"parcel":{"id":"P1","owner":"ann","island":"Grenada","received_at":"2026-12-30T10:45:21.000Z","grams":2000,"cm":{"length":20,"width":10,"height":10},"sea_only":false},"grams":2000}]},"stage":{"unpacked":{"at":"2027-01-07T18:45:21.848796Z","missing":[],"strays":[],"grounded":[],"readdressed":[]}},"voided":[],"marked":[],"readdressed":[]},"B-b":{"id":"B-b","order":1,"is_regrouped":true,"plan":{"owner":"ann","island":"Grenada","mode":"air","rate":{"per_box":8.00,"per_kg":9.00,"cm3_per_kg":5000,"max_grams":30000,"carton_grams":500,"carton_cm3":150000},"items":[{"parcel":{"id":"P1","owner":"ann","island":"Grenada","received_at":"2026-12-30T10:45:21.000Z","grams":2000,"cm":{"length":20,"width":10,"height":10},"sea_only":false},"grams":2000,"failures":{"setbacks":1,"last_box_size":1}}]},"stage":{"ready":[{"reference":"B-b-1","packed":{"revision":1,"parcels":[{"id":"P1","sea_only":false}],"grams":2400,"cm":{"length":20,"width":10,"height":10}}},{"tracking":"T1","cents":980}]},"voided":[],"marked":[],"readdressed":[]},"B-c":{"id":"B-c","order":2,"is_regrouped":false,"plan":{"owner":"bob","island":"Grenada","mode":"sea","rate":{"per_box":15.00,"per_kg":1.20,"cm3_per_kg":6000,"max_grams":70000,"carton_grams":1000,"carton_cm3":400000},"items":[{"parcel":{"id":"P2","owner":"bob","island":"Grenada","received_at":"2026-12-30T10:45:21.000Z","grams":2000,"cm":{"length":20,"width":10,"height":10},"sea_only":true},"grams":2000}]},"stage":{"ready":[{"reference":"B-c-1","packed":{"revision":1,"parcels":[{"id":"P2","sea_only":true}],"grams":2400,"cm":{"length":20,"width":10,"height":10}}},{"tracking":"T2","cents":980}]},"voided":[],"marked":["P2"],"readdressed":[]}},"latest_box":{"P1":"B-b","P2":"B-c"},"marked":["P2"],"unreported":[]}
