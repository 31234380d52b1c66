{"logs_end":"2026-03-01T12:00:00.000Z","rendered_pages":4,"views":2066,"affected_views":1291,"unknown_views":5,"broken_pages":[{"title":"Paris","affected_views":1250,"spells":[{"from":"2026-03-01T10:05:00.000Z","until":"2026-03-01T11:20:00.000Z","affected_views":1250,"stages":[{"rendered_at":"2026-03-01T10:05:00.000Z","faults":[{"template":"Template:Flag","revision":"101","chain":["Paris","Template:Capitals","Template:Flag"]}]},{"rendered_at":"2026-03-01T10:30:00.000Z","faults":[{"template":"Template:Flag","revision":"101","chain":["Paris","Template:City","Template:Flag"]}]}]}],"refresh":"not_needed","blocked_by":[]},{"title":"Lyon","affected_views":40,"spells":[{"from":"2026-03-01T10:45:00.000Z","until":null,"affected_views":40,"stages":[{"rendered_at":"2026-03-01T10:45:00.000Z","faults":[{"template":"Template:Flag","revision":"101","chain":["Lyon","Template:City","Template:Flag"]}]}]}],"refresh":"would_mend","blocked_by":[]},{"title":"Seine","affected_views":1,"spells":[{"from":"2026-03-01T11:40:00.000Z","until":null,"affected_views":1,"stages":[{"rendered_at":"2026-03-01T11:40:00.000Z","faults":[{"template":"Template:Map","revision":"205","chain":["Seine","Template:Map"]}]}]}],"refresh":"blocked","blocked_by":[{"template":"Template:Map","revision":"205","chain":["Seine","Template:Map"]}]}]}
