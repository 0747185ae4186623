machine,step,time,lat,lon,working
P1,pickup,2026-08-20T20:00:04Z,37.049945,-120.259996,1
P1,pickup,2026-08-20T20:00:08Z,37.049966,-120.260002,1
P1,pickup,2026-08-20T20:00:12Z,37.050022,-120.260003,1
P1,pickup,2026-08-20T20:00:16Z,37.050073,-120.260004,1
P1,pickup,2026-08-20T20:00:20Z,37.050110,-120.260004,1
P1,pickup,2026-08-20T20:00:24Z,37.050156,-120.260006,1
P1,pickup,2026-08-20T20:00:28Z,37.050199,-120.260006,1
P1,pickup,2026-08-20T20:00:32Z,37.050239,-120.260000,1
P1,pickup,2026-08-20T20:00:36Z,37.050273,-120.259999,1
P1,pickup,2026-08-20T20:00:40Z,37.050326,-120.260005,1
P1,pickup,2026-08-20T20:00:44Z,37.050374,-120.260004,1
P1,pickup,2026-08-20T20:00:48Z,37.050407,-120.259996,1
P1,pickup,2026-08-20T20:00:52Z,37.050453,-120.259994,1
P1,pickup,2026-08-20T20:00:56Z,37.050504,-120.259999,1
P1,pickup,2026-08-20T20:01:00Z,37.050536,-120.260010,1
P1,pickup,2026-08-20T20:01:04Z,37.050583,-120.260003,1
P1,pickup,2026-08-20T20:01:08Z,37.050631,-120.260014,1
P1,pickup,2026-08-20T20:01:12Z,37.050672,-120.260002,1
P1,pickup,2026-08-20T20:01:16Z,37.050718,-120.260001,1
P1,pickup,2026-08-20T20:01:20Z,37.050759,-120.260009,1
P1,pickup,2026-08-20T20:01:24Z,37.050798,-120.260007,1
P1,pickup,2026-08-20T20:01:28Z,37.050850,-120.260010,1
P1,pickup,2026-08-20T20:01:32Z,37.050883,-120.260021,1
P1,pickup,2026-08-20T20:01:36Z,37.050928,-120.260000,1
P1,pickup,2026-08-20T20:01:40Z,37.050979,-120.260009,1
P1,pickup,2026-08-20T20:01:44Z,37.051015,-120.260011,1
P1,pickup,2026-08-20T20:01:48Z,37.051057,-120.260002,1
P1,pickup,2026-08-20T20:01:52Z,37.051103,-120.260009,1
P1,pickup,2026-08-20T20:01:56Z,37.051141,-120.259999,1
P1,pickup,2026-08-20T20:02:00Z,37.051189,-120.260002,1
P1,pickup,2026-08-20T20:02:04Z,37.051182,-120.259970,0
P1,pickup,2026-08-20T20:02:08Z,37.051193,-120.259918,0
P1,pickup,2026-08-20T20:02:12Z,37.051145,-120.259929,1
P1,pickup,2026-08-20T20:02:16Z,37.051100,-120.259920,1
P1,pickup,2026-08-20T20:02:20Z,37.051056,-120.259938,1
P1,pickup,2026-08-20T20:02:24Z,37.051018,-120.259931,1
P1,pickup,2026-08-20T20:02:28Z,37.050975,-120.259945,1
P1,pickup,2026-08-20T20:02:32Z,37.050936,-120.259929,1
P1,pickup,2026-08-20T20:02:36Z,37.050895,-120.259934,1
P1,pickup,2026-08-20T20:02:40Z,37.050841,-120.259918,1
P1,pickup,2026-08-20T20:02:44Z,37.050806,-120.259934,1
P1,pickup,2026-08-20T20:02:48Z,37.050757,-120.259924,1
P1,pickup,2026-08-20T20:02:52Z,37.050705,-120.259924,1
P1,pickup,2026-08-20T20:02:56Z,37.050673,-120.259926,1
P1,pickup,2026-08-20T20:03:00Z,37.050630,-120.259927,1
P1,pickup,2026-08-20T20:03:04Z,37.050582,-120.259928,1
P1,pickup,2026-08-20T20:03:08Z,37.050530,-120.259924,1
P1,pickup,2026-08-20T20:03:12Z,37.050494,-120.259931,1
P1,pickup,2026-08-20T20:03:16Z,37.050448,-120.259920,1
P1,pickup,2026-08-20T20:03:20Z,37.050411,-120.259933,1
P1,pickup,2026-08-20T20:03:24Z,37.050368,-120.259928,1
P1,pickup,2026-08-20T20:03:28Z,37.050324,-120.259941,1
P1,pickup,2026-08-20T20:03:32Z,37.050285,-120.259926,1
P1,pickup,2026-08-20T20:03:36Z,37.050231,-120.259939,1
P1,pickup,2026-08-20T20:03:40Z,37.050194,-120.259943,1
P1,pickup,2026-08-20T20:03:44Z,37.050150,-120.259936,1
P1,pickup,2026-08-20T20:03:48Z,37.050109,-120.259938,1
P1,pickup,2026-08-20T20:03:52Z,37.050070,-120.259926,1
P1,pickup,2026-08-20T20:03:56Z,37.050026,-120.259938,1
P1,pickup,2026-08-20T20:04:00Z,37.049985,-120.259937,1
P1,pickup,2026-08-20T20:04:04Z,37.049940,-120.259929,1
P1,pickup,2026-08-20T20:04:08Z,37.049898,-120.259921,1
P1,pickup,2026-08-20T20:04:12Z,37.049900,-120.259892,0
P1,pickup,2026-08-20T20:04:16Z,37.049890,-120.259867,0
P1,pickup,2026-08-20T20:04:20Z,37.049940,-120.259862,1
P1,pickup,2026-08-20T20:04:24Z,37.049972,-120.259859,1
P1,pickup,2026-08-20T20:04:28Z,37.050021,-120.259864,1
P1,pickup,2026-08-20T20:04:32Z,37.050063,-120.259862,1
P1,pickup,2026-08-20T20:04:36Z,37.050109,-120.259868,1
P1,pickup,2026-08-20T20:04:40Z,37.050149,-120.259867,1
P1,pickup,2026-08-20T20:04:44Z,37.050193,-120.259862,1
P1,pickup,2026-08-20T20:04:48Z,37.050236,-120.259848,1
P1,pickup,2026-08-20T20:04:52Z,37.050268,-120.259860,1
P1,pickup,2026-08-20T20:04:56Z,37.050326,-120.259863,1
P1,pickup,2026-08-20T20:05:00Z,37.050372,-120.259858,1
P1,pickup,2026-08-20T20:05:04Z,37.050415,-120.259858,1
P1,pickup,2026-08-20T20:05:08Z,37.050460,-120.259854,1
P1,pickup,2026-08-20T20:05:12Z,37.050502,-120.259857,1
P1,pickup,2026-08-20T20:05:16Z,37.050537,-120.259858,1
P1,pickup,2026-08-20T20:05:20Z,37.050577,-120.259847,1
P1,pickup,2026-08-20T20:05:24Z,37.050636,-120.259860,1
P1,pickup,2026-08-20T20:05:28Z,37.050673,-120.259853,1
P1,pickup,2026-08-20T20:05:32Z,37.050714,-120.259852,1
P1,pickup,2026-08-20T20:05:36Z,37.050757,-120.259840,1
P1,pickup,2026-08-20T20:05:40Z,37.050800,-120.259843,1
P1,pickup,2026-08-20T20:05:44Z,37.050842,-120.259857,1
P1,pickup,2026-08-20T20:05:48Z,37.050901,-120.259851,1
P1,pickup,2026-08-20T20:05:52Z,37.050932,-120.259856,1
P1,pickup,2026-08-20T20:05:56Z,37.050976,-120.259861,1
P1,pickup,2026-08-20T20:06:00Z,37.051019,-120.259852,1
P1,pickup,2026-08-20T20:06:04Z,37.051057,-120.259850,1
P1,pickup,2026-08-20T20:06:08Z,37.051103,-120.259849,1
P1,pickup,2026-08-20T20:06:12Z,37.051146,-120.259843,1
P1,pickup,2026-08-20T20:06:16Z,37.051183,-120.259850,1
