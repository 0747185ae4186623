start,end,mm
2026-08-22T03:00:00-07:00,2026-08-22T07:30:00-07:00,6.5
