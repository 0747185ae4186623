machine,step,time,lat,lon,working
S1,shake,2026-08-10T14:00:04Z,37.049927,-120.259999,1
S1,shake,2026-08-10T14:00:08Z,37.049959,-120.260003,1
S1,shake,2026-08-10T14:00:12Z,37.049991,-120.259993,1
S1,shake,2026-08-10T14:00:16Z,37.050017,-120.259988,1
S1,shake,2026-08-10T14:00:20Z,37.050050,-120.259998,1
S1,shake,2026-08-10T14:00:24Z,37.050086,-120.260004,1
S1,shake,2026-08-10T14:00:28Z,37.050121,-120.259997,1
S1,shake,2026-08-10T14:00:32Z,37.050163,-120.259994,1
S1,shake,2026-08-10T14:00:36Z,37.050175,-120.259992,1
S1,shake,2026-08-10T14:00:40Z,37.050213,-120.259996,1
S1,shake,2026-08-10T14:00:44Z,37.050256,-120.260000,1
S1,shake,2026-08-10T14:00:48Z,37.050271,-120.259998,1
S1,shake,2026-08-10T14:00:52Z,37.050312,-120.259994,1
S1,shake,2026-08-10T14:00:56Z,37.050341,-120.260004,1
S1,shake,2026-08-10T14:01:00Z,37.050378,-120.260000,1
S1,shake,2026-08-10T14:01:04Z,37.050411,-120.259751,1
S1,shake,2026-08-10T14:01:08Z,37.050439,-120.259983,1
S1,shake,2026-08-10T14:01:12Z,37.050474,-120.260000,1
S1,shake,2026-08-10T14:01:16Z,37.050504,-120.259987,1
S1,shake,2026-08-10T14:01:20Z,37.050534,-120.259985,1
S1,shake,2026-08-10T14:01:24Z,37.050573,-120.260001,1
S1,shake,2026-08-10T14:01:28Z,37.050602,-120.260000,1
S1,shake,2026-08-10T14:01:32Z,37.050642,-120.259990,1
S1,shake,2026-08-10T14:01:36Z,37.050669,-120.259992,1
S1,shake,2026-08-10T14:01:40Z,37.050705,-120.259984,1
S1,shake,2026-08-10T14:01:44Z,37.050742,-120.259994,1
S1,shake,2026-08-10T14:01:48Z,37.050769,-120.259998,1
S1,shake,2026-08-10T14:01:52Z,37.050800,-120.259988,1
S1,shake,2026-08-10T14:01:56Z,37.050834,-120.259996,1
S1,shake,2026-08-10T14:02:00Z,37.050862,-120.259995,1
S1,shake,2026-08-10T14:02:04Z,37.050905,-120.259998,1
S1,shake,2026-08-10T14:02:08Z,37.050936,-120.259995,1
S1,shake,2026-08-10T14:02:12Z,37.050961,-120.259988,1
S1,shake,2026-08-10T14:02:16Z,37.050996,-120.259986,1
S1,shake,2026-08-10T14:02:20Z,37.051020,-120.259989,1
S1,shake,2026-08-10T14:02:24Z,37.051064,-120.259989,1
S1,shake,2026-08-10T14:02:28Z,37.051097,-120.259986,1
S1,shake,2026-08-10T14:02:32Z,37.051127,-120.259979,1
S1,shake,2026-08-10T14:02:36Z,37.051149,-120.259976,1
S1,shake,2026-08-10T14:02:40Z,37.051176,-120.259990,1
S1,shake,2026-08-10T14:02:44Z,37.051190,-120.259946,0
S1,shake,2026-08-10T14:02:48Z,37.051187,-120.259902,0
S1,shake,2026-08-10T14:02:52Z,37.051164,-120.259926,1
S1,shake,2026-08-10T14:02:56Z,37.051118,-120.259921,1
S1,shake,2026-08-10T14:03:00Z,37.051095,-120.259912,1
S1,shake,2026-08-10T14:03:04Z,37.051061,-120.259914,1
S1,shake,2026-08-10T14:03:08Z,37.051037,-120.259922,1
S1,shake,2026-08-10T14:03:12Z,37.050995,-120.259909,1
S1,shake,2026-08-10T14:03:16Z,37.050963,-120.259904,1
S1,shake,2026-08-10T14:03:20Z,37.050925,-120.259906,1
S1,shake,2026-08-10T14:03:24Z,37.050900,-120.259907,1
S1,shake,2026-08-10T14:03:28Z,37.050864,-120.259899,1
S1,shake,2026-08-10T14:03:32Z,37.050834,-120.259904,1
S1,shake,2026-08-10T14:03:36Z,37.050801,-120.259900,1
S1,shake,2026-08-10T14:03:40Z,37.050765,-120.259905,1
S1,shake,2026-08-10T14:03:44Z,37.050737,-120.259895,1
S1,shake,2026-08-10T14:03:48Z,37.050722,-120.259901,1
S1,shake,2026-08-10T14:03:52Z,37.050675,-120.259895,1
S1,shake,2026-08-10T14:03:56Z,37.050632,-120.259899,1
S1,shake,2026-08-10T14:04:00Z,37.050605,-120.259892,1
S1,shake,2026-08-10T14:04:04Z,37.050579,-120.259898,1
S1,shake,2026-08-10T14:04:08Z,37.050542,-120.259891,1
S1,shake,2026-08-10T14:04:12Z,37.050520,-120.259897,1
S1,shake,2026-08-10T14:04:16Z,37.050470,-120.259892,1
S1,shake,2026-08-10T14:04:20Z,37.050444,-120.259890,1
S1,shake,2026-08-10T14:04:24Z,37.050415,-120.259894,1
S1,shake,2026-08-10T14:04:28Z,37.050389,-120.259892,1
S1,shake,2026-08-10T14:04:32Z,37.050347,-120.259892,1
S1,shake,2026-08-10T14:04:36Z,37.050311,-120.259884,1
S1,shake,2026-08-10T14:04:40Z,37.050281,-120.259885,1
S1,shake,2026-08-10T14:04:44Z,37.050244,-120.259883,1
S1,shake,2026-08-10T14:04:48Z,37.050208,-120.259887,1
S1,shake,2026-08-10T14:04:52Z,37.050184,-120.259892,1
S1,shake,2026-08-10T14:04:56Z,37.050162,-120.259885,1
S1,shake,2026-08-10T14:05:00Z,37.050112,-120.259875,1
S1,shake,2026-08-10T14:05:04Z,37.050093,-120.259892,1
S1,shake,2026-08-10T14:05:08Z,37.050047,-120.259883,1
S1,shake,2026-08-10T14:05:12Z,37.050016,-120.259882,1
S1,shake,2026-08-10T14:05:16Z,37.049982,-120.259890,1
S1,shake,2026-08-10T14:05:20Z,37.049969,-120.259885,1
S1,shake,2026-08-10T14:05:24Z,37.049924,-120.259880,1
S1,shake,2026-08-10T14:05:28Z,37.049889,-120.259865,1
S1,shake,2026-08-10T14:05:32Z,37.049890,-120.259845,0
S1,shake,2026-08-10T14:05:36Z,37.049890,-120.259804,0
S1,shake,2026-08-10T14:05:40Z,37.049923,-120.259797,1
S1,shake,2026-08-10T14:05:44Z,37.049958,-120.259803,1
S1,shake,2026-08-10T14:05:48Z,37.049984,-120.259812,1
S1,shake,2026-08-10T14:05:52Z,37.050009,-120.259807,1
S1,shake,2026-08-10T14:05:56Z,37.050054,-120.259806,1
S1,shake,2026-08-10T14:06:00Z,37.050086,-120.259805,1
S1,shake,2026-08-10T14:06:04Z,37.050117,-120.259803,1
S1,shake,2026-08-10T14:06:08Z,37.050143,-120.259801,1
S1,shake,2026-08-10T14:06:12Z,37.050179,-120.259799,1
S1,shake,2026-08-10T14:06:16Z,37.050214,-120.259802,1
S1,shake,2026-08-10T14:06:20Z,37.050244,-120.259808,1
S1,shake,2026-08-10T14:06:24Z,37.050275,-120.259796,1
S1,shake,2026-08-10T14:06:28Z,37.050315,-120.259813,1
S1,shake,2026-08-10T14:06:32Z,37.050346,-120.259803,1
S1,shake,2026-08-10T14:06:36Z,37.050375,-120.259811,1
S1,shake,2026-08-10T14:06:40Z,37.050405,-120.259799,1
S1,shake,2026-08-10T14:06:44Z,37.050447,-120.259801,1
S1,shake,2026-08-10T14:06:48Z,37.050469,-120.259804,1
S1,shake,2026-08-10T14:06:52Z,37.050509,-120.259792,1
S1,shake,2026-08-10T14:06:56Z,37.050539,-120.259803,1
S1,shake,2026-08-10T14:07:00Z,37.050572,-120.259811,1
S1,shake,2026-08-10T14:07:04Z,37.050601,-120.259803,1
S1,shake,2026-08-10T14:07:08Z,37.050644,-120.259803,1
S1,shake,2026-08-10T14:07:12Z,37.050670,-120.259801,1
S1,shake,2026-08-10T14:07:16Z,37.050708,-120.259797,1
S1,shake,2026-08-10T14:07:20Z,37.050731,-120.259798,1
S1,shake,2026-08-10T14:07:24Z,37.050772,-120.259816,1
S1,shake,2026-08-10T14:07:28Z,37.050798,-120.259803,1
S1,shake,2026-08-10T14:07:32Z,37.050830,-120.259800,1
S1,shake,2026-08-10T14:07:36Z,37.050875,-120.259807,1
S1,shake,2026-08-10T14:07:40Z,37.050902,-120.259814,1
S1,shake,2026-08-10T14:07:44Z,37.050939,-120.259796,1
S1,shake,2026-08-10T14:07:48Z,37.050965,-120.259801,1
S1,shake,2026-08-10T14:07:52Z,37.050995,-120.259809,1
S1,shake,2026-08-10T14:07:56Z,37.051024,-120.259817,1
S1,shake,2026-08-10T14:08:00Z,37.051059,-120.259803,1
S1,shake,2026-08-10T14:08:04Z,37.051098,-120.259806,1
S1,shake,2026-08-10T14:08:08Z,37.051125,-120.259813,1
S1,shake,2026-08-10T14:08:12Z,37.051157,-120.259805,1
S1,shake,2026-08-10T14:08:16Z,37.051200,-120.259802,1
S1,shake,2026-08-10T14:08:20Z,37.051197,-120.259772,0
S1,shake,2026-08-10T14:08:24Z,37.051189,-120.259717,0
S1,shake,2026-08-10T14:08:28Z,37.051150,-120.259732,1
S1,shake,2026-08-10T14:08:32Z,37.051136,-120.259734,1
S1,shake,2026-08-10T14:08:36Z,37.051095,-120.259743,1
S1,shake,2026-08-10T14:08:40Z,37.051070,-120.259734,1
S1,shake,2026-08-10T14:08:44Z,37.051020,-120.259728,1
S1,shake,2026-08-10T14:08:48Z,37.050996,-120.259734,1
S1,shake,2026-08-10T14:08:52Z,37.050957,-120.259730,1
S1,shake,2026-08-10T14:08:56Z,37.050927,-120.259734,1
S1,shake,2026-08-10T14:09:00Z,37.050899,-120.259729,1
S1,shake,2026-08-10T14:09:04Z,37.050862,-120.259731,1
S1,shake,2026-08-10T14:09:08Z,37.050830,-120.259728,1
S1,shake,2026-08-10T14:09:12Z,37.050798,-120.259740,1
S1,shake,2026-08-10T14:09:16Z,37.050766,-120.259737,1
S1,shake,2026-08-10T14:09:20Z,37.050743,-120.259748,1
S1,shake,2026-08-10T14:09:24Z,37.050710,-120.259732,1
S1,shake,2026-08-10T14:09:28Z,37.050674,-120.259739,1
S1,shake,2026-08-10T14:09:32Z,37.050638,-120.259736,1
S1,shake,2026-08-10T14:09:36Z,37.050602,-120.259726,1
S1,shake,2026-08-10T14:09:40Z,37.050564,-120.259735,1
S1,shake,2026-08-10T14:09:44Z,37.050540,-120.259735,1
S1,shake,2026-08-10T14:09:48Z,37.050505,-120.259747,1
S1,shake,2026-08-10T14:09:52Z,37.050470,-120.259755,1
S1,shake,2026-08-10T14:09:56Z,37.050429,-120.259740,1
S1,shake,2026-08-10T14:10:00Z,37.050416,-120.259734,1
S1,shake,2026-08-10T14:10:04Z,37.050370,-120.259747,1
S1,shake,2026-08-10T14:10:08Z,37.050339,-120.259752,1
S1,shake,2026-08-10T14:10:12Z,37.050325,-120.259749,1
S1,shake,2026-08-10T14:10:16Z,37.050285,-120.259752,1
S1,shake,2026-08-10T14:10:20Z,37.050244,-120.259736,1
S1,shake,2026-08-10T14:10:24Z,37.050220,-120.259747,1
S1,shake,2026-08-10T14:10:28Z,37.050191,-120.259750,1
S1,shake,2026-08-10T14:10:32Z,37.050151,-120.259732,1
S1,shake,2026-08-10T14:10:36Z,37.050122,-120.259753,1
S1,shake,2026-08-10T14:10:40Z,37.050082,-120.259746,1
S1,shake,2026-08-10T14:10:44Z,37.050055,-120.259749,1
S1,shake,2026-08-10T14:10:48Z,37.050028,-120.259746,1
S1,shake,2026-08-10T14:10:52Z,37.049982,-120.259753,1
S1,shake,2026-08-10T14:10:56Z,37.049967,-120.259761,1
S1,shake,2026-08-10T14:11:00Z,37.049922,-120.259754,1
S1,shake,2026-08-10T14:11:04Z,37.049898,-120.259735,1
