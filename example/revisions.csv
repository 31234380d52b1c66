time,template,revision,status
2026-03-01T08:00:00Z,Template:Flag,100,clean
2026-03-01T10:00:00Z,Template:Flag,101,faulty
2026-03-01T11:00:00Z,Template:Flag,102,clean
2026-03-01T11:30:00Z,Template:Map,205,faulty
