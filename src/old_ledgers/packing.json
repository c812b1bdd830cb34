{"boxes":{"B-a":{"id":"B-a","order":1,"is_regrouped":false,"plan":{"owner":"bob","island":"Grenada","mode":"air","rate":{"per_box":8.00,"per_kg":4.50,"cm3_per_kg":5000,"max_grams":30000,"carton_grams":500,"carton_cm3":150000},"items":[{"parcel":{"id":"P2","owner":"bob","island":"Grenada","received_at":"2026-12-30T10:45:21.000Z","grams":10000,"cm":{"length":20,"width":10,"height":10},"sea_only":false},"grams":10000},{"parcel":{"id":"P3","owner":"bob","island":"Grenada","received_at":"2026-12-30T10:45:21.000Z","grams":10000,"cm":{"length":20,"width":10,"height":10},"sea_only":false},"grams":10000}]},"stage":"packing","voided":[],"marked":[],"readdressed":[]}},"latest_box":{"P2":"B-a","P3":"B-a"},"marked":[],"unreported":[]}
