time,page,count
2026-03-01T10:02:00Z,Paris,300
2026-03-01T10:10:00Z,Paris,900
2026-03-01T10:30:00Z,Nice,70
2026-03-01T10:30:00Z,Seine,5
2026-03-01T11:15:00Z,Paris,350
2026-03-01T11:25:00Z,Paris,400
2026-03-01T11:50:00Z,Seine,1
2026-03-01T12:00:00Z,Lyon,40
