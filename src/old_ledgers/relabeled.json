{"boxes":{"B-a":{"id":"B-a","order":1,"is_regrouped":false,"plan":{"owner":"ann","island":"Grenada","mode":"air","rate":{"per_box":8.00,"per_kg":4.50,"cm3_per_kg":5000,"max_grams":30000,"carton_grams":500,"carton_cm3":150000},"items":[{"parcel":{"id":"P1","owner":"ann","island":"Grenada","received_at":"2026-12-30T10:45:21.000Z","grams":2000,"cm":{"length":20,"width":10,"height":10},"sea_only":false},"grams":2000}]},"stage":{"ready":[{"reference":"B-a-5","packed":{"revision":5,"parcels":[{"id":"P1","sea_only":false}],"grams":3200,"cm":{"length":20,"width":10,"height":10}}},{"tracking":"T5","cents":1140}]},"voided":["B-a-1","B-a-2","B-a-3","B-a-4"],"marked":[],"readdressed":[]}},"latest_box":{"P1":"B-a"},"marked":[],"unreported":[]}
