time,page
2026-03-01T09:00:00Z,Paris
2026-03-01T09:00:00Z,Lyon
2026-03-01T09:00:00Z,Nice
2026-03-01T10:05:00Z,Paris
2026-03-01T10:30:00Z,Paris
2026-03-01T10:45:00Z,Lyon
2026-03-01T11:10:00Z,Nice
2026-03-01T11:20:00Z,Paris
2026-03-01T11:40:00Z,Seine
