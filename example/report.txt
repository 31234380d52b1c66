Logs end:          2026-03-01T12:00:00Z
Pages broken:      3 of 4 rendered
Still broken:      2
Views affected:    1,291 of 2,066
Views not judged:  5, with no earlier rendering logged

Paris: 1,250 affected views
  Broken from 2026-03-01T10:05:00Z until 2026-03-01T11:20:00Z (1h 15m), 1,250 views
    2026-03-01T10:05:00Z  Paris > Template:Capitals > Template:Flag, revision 101
    2026-03-01T10:30:00Z  Paris > Template:City > Template:Flag, revision 101

Lyon: 40 affected views
  Broken since 2026-03-01T10:45:00Z (1h 15m so far), 40 views
    2026-03-01T10:45:00Z  Lyon > Template:City > Template:Flag, revision 101

Seine: 1 affected view
  Broken since 2026-03-01T11:40:00Z (20m so far), 1 view
    2026-03-01T11:40:00Z  Seine > Template:Map, revision 205

Refresh now:
  Lyon

Refresh once these faults are mended:
  Seine > Template:Map, revision 205
