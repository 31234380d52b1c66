time,page,change,template
2026-03-01T08:00:00Z,Template:City,add,Template:Flag
2026-03-01T08:00:00Z,Template:Capitals,add,Template:Flag
2026-03-01T08:00:00Z,Paris,add,Template:City
2026-03-01T08:00:00Z,Paris,add,Template:Capitals
2026-03-01T08:00:00Z,Lyon,add,Template:City
2026-03-01T08:00:00Z,Nice,add,Template:City
2026-03-01T08:00:00Z,Seine,add,Template:Map
2026-03-01T10:20:00Z,Paris,remove,Template:Capitals
