{"boxes":{"B-a":{"id":"B-a","order":1,"is_regrouped":false,"plan":{"owner":"ann","island":"Grenada","mode":"air","rate":{"per_box":8.00,"per_kg":4.50,"cm3_per_kg":5000,"max_grams":30000,"carton_grams":500,"carton_cm3":150000},"items":[{"parcel":{"id":"P1","owner":"ann","island":"Grenada","received_at":"2026-12-30T16:03:12.000Z","grams":2000,"cm":{"length":20,"width":10,"height":10},"sea_only":false},"grams":2000}]},"stage":{"escaped":{"reference":"B-a-1","packed":{"revision":1,"parcels":[{"id":"P1","sea_only":false}],"grams":3400,"cm":{"length":20,"width":10,"height":10}}}},"voided":[],"marked":["P1"],"readdressed":[],"stopped":[],"weighed":3400,"recalled":{"tracking":"T1","cents":1180}},"B-b":{"id":"B-b","order":2,"is_regrouped":false,"plan":{"owner":"bob","island":"Grenada","mode":"air","rate":{"per_box":8.00,"per_kg":4.50,"cm3_per_kg":5000,"max_grams":30000,"carton_grams":500,"carton_cm3":150000},"items":[{"parcel":{"id":"P2","owner":"bob","island":"Grenada","received_at":"2026-12-30T16:03:12.000Z","grams":2000,"cm":{"length":20,"width":10,"height":10},"sea_only":false},"grams":2000}]},"stage":"unlabeled","voided":["B-b-1"],"marked":["P2"],"readdressed":[],"stopped":[],"weighed":3400},"B-c":{"id":"B-c","order":3,"is_regrouped":false,"plan":{"owner":"cy","island":"Grenada","mode":"air","rate":{"per_box":8.00,"per_kg":4.50,"cm3_per_kg":5000,"max_grams":30000,"carton_grams":500,"carton_cm3":150000},"items":[{"parcel":{"id":"P3","owner":"cy","island":"Grenada","received_at":"2026-12-30T16:03:12.000Z","grams":2000,"cm":{"length":20,"width":10,"height":10},"sea_only":false},"grams":2000}]},"stage":{"settling":{"reference":"B-c-1","packed":{"revision":1,"parcels":[{"id":"P3","sea_only":false}],"grams":3400,"cm":{"length":20,"width":10,"height":10}}}},"voided":[],"marked":["P3"],"readdressed":[],"stopped":[],"weighed":3400,"recalled":{"tracking":"T3","cents":1180}},"B-d":{"id":"B-d","order":4,"is_regrouped":false,"plan":{"owner":"di","island":"Grenada","mode":"air","rate":{"per_box":8.00,"per_kg":4.50,"cm3_per_kg":5000,"max_grams":30000,"carton_grams":500,"carton_cm3":150000},"items":[{"parcel":{"id":"P4","owner":"di","island":"Grenada","received_at":"2026-12-30T16:03:12.000Z","grams":2000,"cm":{"length":20,"width":10,"height":10},"sea_only":false},"grams":2000},{"parcel":{"id":"P5","owner":"di","island":"Grenada","received_at":"2026-12-30T16:03:12.000Z","grams":2000,"cm":{"length":20,"width":10,"height":10},"sea_only":false},"grams":2000}]},"stage":{"withdrawn":[{"reference":"B-d-1","packed":{"revision":1,"parcels":[{"id":"P4","sea_only":false},{"id":"P5","sea_only":false}],"grams":6400,"cm":{"length":20,"width":10,"height":10}}},{"at":"2027-01-08T00:03:12.514497Z","missing":[],"strays":[],"grounded":[],"readdressed":[],"stopped":["P4"]}]},"voided":[],"marked":[],"readdressed":[],"stopped":["P4"]}},"latest_box":{"P1":"B-a","P2":"B-b","P3":"B-c","P4":"B-d","P5":"B-d"},"marked":["P1","P2","P3"],"unreported":[],"quoted":[[1,{"air":{"per_box":8.00,"per_kg":4.50,"cm3_per_kg":5000},"sea":{"per_box":15.00,"per_kg":1.20,"cm3_per_kg":6000}}],[2,{"air":{"per_box":8.00,"per_kg":4.50,"cm3_per_kg":5000},"sea":{"per_box":15.00,"per_kg":1.20,"cm3_per_kg":6000}}],[3,{"air":{"per_box":8.00,"per_kg":4.50,"cm3_per_kg":5000},"sea":{"per_box":15.00,"per_kg":1.20,"cm3_per_kg":6000}}],[4,{"air":{"per_box":8.00,"per_kg":4.50,"cm3_per_kg":5000},"sea":{"per_box":15.00,"per_kg":1.20,"cm3_per_kg":6000}}]],"mishaps":[]}
