machine,step,time,lat,lon,working
W1,sweep,2026-08-18T16:00:04Z,37.049937,-120.259985,1
W1,sweep,2026-08-18T16:00:08Z,37.049982,-120.260004,1
W1,sweep,2026-08-18T16:00:12Z,37.050033,-120.259995,1
W1,sweep,2026-08-18T16:00:16Z,37.050089,-120.259997,1
W1,sweep,2026-08-18T16:00:20Z,37.050118,-120.259990,1
W1,sweep,2026-08-18T16:00:24Z,37.050173,-120.259996,1
W1,sweep,2026-08-18T16:00:28Z,37.050229,-120.260004,1
W1,sweep,2026-08-18T16:00:32Z,37.050271,-120.259992,1
W1,sweep,2026-08-18T16:00:36Z,37.050303,-120.260002,1
W1,sweep,2026-08-18T16:00:40Z,37.050354,-120.259993,1
W1,sweep,2026-08-18T16:00:44Z,37.050401,-120.260002,1
W1,sweep,2026-08-18T16:00:48Z,37.050449,-120.259996,1
W1,sweep,2026-08-18T16:00:52Z,37.050497,-120.259999,1
W1,sweep,2026-08-18T16:00:56Z,37.050547,-120.259978,1
W1,sweep,2026-08-18T16:01:00Z,37.050598,-120.260000,1
W1,sweep,2026-08-18T16:01:04Z,37.050625,-120.260000,1
W1,sweep,2026-08-18T16:01:08Z,37.050669,-120.260006,1
W1,sweep,2026-08-18T16:01:12Z,37.050720,-120.259989,1
W1,sweep,2026-08-18T16:01:16Z,37.050769,-120.260006,1
W1,sweep,2026-08-18T16:01:20Z,37.050812,-120.259997,1
W1,sweep,2026-08-18T16:01:24Z,37.050865,-120.260000,1
W1,sweep,2026-08-18T16:01:28Z,37.050906,-120.259991,1
W1,sweep,2026-08-18T16:01:32Z,37.050959,-120.259992,1
W1,sweep,2026-08-18T16:01:36Z,37.051001,-120.259992,1
W1,sweep,2026-08-18T16:01:40Z,37.051056,-120.260003,1
W1,sweep,2026-08-18T16:01:44Z,37.051093,-120.259991,1
W1,sweep,2026-08-18T16:01:48Z,37.051147,-120.260000,1
W1,sweep,2026-08-18T16:01:52Z,37.051191,-120.259981,1
W1,sweep,2026-08-18T16:01:56Z,37.051191,-120.259940,0
W1,sweep,2026-08-18T16:02:00Z,37.051192,-120.259917,0
W1,sweep,2026-08-18T16:02:04Z,37.051134,-120.259912,1
W1,sweep,2026-08-18T16:02:08Z,37.051103,-120.259918,1
W1,sweep,2026-08-18T16:02:12Z,37.051050,-120.259930,1
W1,sweep,2026-08-18T16:02:16Z,37.051011,-120.259914,1
W1,sweep,2026-08-18T16:02:20Z,37.050955,-120.259909,1
W1,sweep,2026-08-18T16:02:24Z,37.050902,-120.259905,1
W1,sweep,2026-08-18T16:02:28Z,37.050869,-120.259929,1
W1,sweep,2026-08-18T16:02:32Z,37.050808,-120.259915,1
W1,sweep,2026-08-18T16:02:36Z,37.050772,-120.259912,1
W1,sweep,2026-08-18T16:02:40Z,37.050718,-120.259914,1
W1,sweep,2026-08-18T16:02:44Z,37.050667,-120.259928,0
W1,sweep,2026-08-18T16:02:48Z,37.050630,-120.259921,0
W1,sweep,2026-08-18T16:02:52Z,37.050583,-120.259923,0
W1,sweep,2026-08-18T16:02:56Z,37.050534,-120.259913,0
W1,sweep,2026-08-18T16:03:00Z,37.050506,-120.259924,0
W1,sweep,2026-08-18T16:03:04Z,37.050446,-120.259924,1
W1,sweep,2026-08-18T16:03:08Z,37.050393,-120.259913,1
W1,sweep,2026-08-18T16:03:12Z,37.050349,-120.259909,1
W1,sweep,2026-08-18T16:03:16Z,37.050303,-120.259926,1
W1,sweep,2026-08-18T16:03:20Z,37.050259,-120.259928,1
W1,sweep,2026-08-18T16:03:24Z,37.050217,-120.259915,1
W1,sweep,2026-08-18T16:03:28Z,37.050175,-120.259913,1
W1,sweep,2026-08-18T16:03:32Z,37.050124,-120.259931,1
W1,sweep,2026-08-18T16:03:36Z,37.050075,-120.259927,1
W1,sweep,2026-08-18T16:03:40Z,37.050033,-120.259923,1
W1,sweep,2026-08-18T16:03:44Z,37.049973,-120.259921,1
W1,sweep,2026-08-18T16:03:48Z,37.049936,-120.259925,1
W1,sweep,2026-08-18T16:03:52Z,37.049891,-120.259912,1
W1,sweep,2026-08-18T16:03:56Z,37.049892,-120.259887,0
W1,sweep,2026-08-18T16:04:00Z,37.049886,-120.259844,0
W1,sweep,2026-08-18T16:04:04Z,37.049937,-120.259851,1
W1,sweep,2026-08-18T16:04:08Z,37.049983,-120.259850,1
W1,sweep,2026-08-18T16:04:12Z,37.050031,-120.259854,1
W1,sweep,2026-08-18T16:04:16Z,37.050086,-120.259860,1
W1,sweep,2026-08-18T16:04:20Z,37.050114,-120.259851,1
W1,sweep,2026-08-18T16:04:24Z,37.050175,-120.259854,1
W1,sweep,2026-08-18T16:04:28Z,37.050215,-120.259854,1
W1,sweep,2026-08-18T16:04:32Z,37.050270,-120.259868,1
W1,sweep,2026-08-18T16:04:36Z,37.050298,-120.259853,1
W1,sweep,2026-08-18T16:04:40Z,37.050363,-120.259856,1
W1,sweep,2026-08-18T16:04:44Z,37.050393,-120.259851,1
W1,sweep,2026-08-18T16:04:48Z,37.050449,-120.259858,1
W1,sweep,2026-08-18T16:04:52Z,37.050496,-120.259841,1
W1,sweep,2026-08-18T16:04:56Z,37.050539,-120.259850,1
W1,sweep,2026-08-18T16:05:00Z,37.050581,-120.259855,1
W1,sweep,2026-08-18T16:05:04Z,37.050626,-120.259865,1
W1,sweep,2026-08-18T16:05:08Z,37.050686,-120.259860,1
W1,sweep,2026-08-18T16:05:12Z,37.050732,-120.259857,1
W1,sweep,2026-08-18T16:05:16Z,37.050773,-120.259852,1
W1,sweep,2026-08-18T16:05:20Z,37.050830,-120.259861,1
W1,sweep,2026-08-18T16:05:24Z,37.050872,-120.259850,1
W1,sweep,2026-08-18T16:05:28Z,37.050920,-120.259841,1
W1,sweep,2026-08-18T16:05:32Z,37.050960,-120.259857,1
W1,sweep,2026-08-18T16:05:36Z,37.051016,-120.259855,1
W1,sweep,2026-08-18T16:05:40Z,37.051040,-120.259866,1
W1,sweep,2026-08-18T16:05:44Z,37.051097,-120.259863,1
W1,sweep,2026-08-18T16:05:48Z,37.051148,-120.259864,1
W1,sweep,2026-08-18T16:05:52Z,37.051189,-120.259857,1
W1,sweep,2026-08-18T16:05:56Z,37.051200,-120.259822,0
W1,sweep,2026-08-18T16:06:00Z,37.051199,-120.259772,0
W1,sweep,2026-08-18T16:06:04Z,37.051150,-120.259788,1
W1,sweep,2026-08-18T16:06:08Z,37.051087,-120.259793,1
W1,sweep,2026-08-18T16:06:12Z,37.051055,-120.259773,1
W1,sweep,2026-08-18T16:06:16Z,37.051012,-120.259780,1
W1,sweep,2026-08-18T16:06:20Z,37.050959,-120.259773,1
W1,sweep,2026-08-18T16:06:24Z,37.050915,-120.259782,1
W1,sweep,2026-08-18T16:06:28Z,37.050866,-120.259778,1
W1,sweep,2026-08-18T16:06:32Z,37.050832,-120.259793,1
W1,sweep,2026-08-18T16:06:36Z,37.050769,-120.259789,1
W1,sweep,2026-08-18T16:06:40Z,37.050726,-120.259779,1
W1,sweep,2026-08-18T16:06:44Z,37.050693,-120.259779,1
W1,sweep,2026-08-18T16:06:48Z,37.050631,-120.259773,1
W1,sweep,2026-08-18T16:06:52Z,37.050587,-120.259780,1
W1,sweep,2026-08-18T16:06:56Z,37.050536,-120.259774,1
W1,sweep,2026-08-18T16:07:00Z,37.050485,-120.259789,1
W1,sweep,2026-08-18T16:07:04Z,37.050450,-120.259778,1
W1,sweep,2026-08-18T16:07:08Z,37.050406,-120.259777,1
W1,sweep,2026-08-18T16:07:12Z,37.050353,-120.259790,1
W1,sweep,2026-08-18T16:07:16Z,37.050316,-120.259789,1
W1,sweep,2026-08-18T16:07:20Z,37.050255,-120.259775,1
W1,sweep,2026-08-18T16:07:24Z,37.050217,-120.259777,1
W1,sweep,2026-08-18T16:07:28Z,37.050174,-120.259780,1
W1,sweep,2026-08-18T16:07:32Z,37.050122,-120.259785,1
W1,sweep,2026-08-18T16:07:36Z,37.050074,-120.259785,1
W1,sweep,2026-08-18T16:07:40Z,37.050037,-120.259787,1
W1,sweep,2026-08-18T16:07:44Z,37.049983,-120.259776,1
W1,sweep,2026-08-18T16:07:48Z,37.049951,-120.259791,1
W1,sweep,2026-08-18T16:07:52Z,37.049893,-120.259779,1
