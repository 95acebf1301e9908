time,x,y,accuracy
1780272000,521299,4831379,12
1780282800,521536,4831304,6
1780293600,521480,4831390,8
1780304400,521439,4831576,8
1780315200,521363,4831898,25
1780326000,521477,4831920,8
1780336800,521685,4831782,8
1780347600,521775,4831665,8
1780358400,521770,4831974,25
1780369200,521695,4831896,6
1780380000,521438,4831665,12
1780390800,521303,4831814,8
1780401600,521699,4831851,6
1780412400,521417,4831871,25
1780423200,521436,4831724,8
1780434000,521482,4831749,25
1780444800,521182,4831602,6
1780455600,521144,4831645,25
1780466400,521054,4831775,8
1780477200,520991,4831654,12
1780488000,520913,4831404,12
1780563600,521048,4831427,8
1780574400,521339,4831675,25
1780585200,521502,4831848,12
1780596000,521409,4831648,25
1780606800,521293,4831710,25
1780617600,520976,4831933,8
1780628400,521013,4831858,12
1780639200,521036,4831727,12
1780650000,521120,4831507,12
1780660800,521388,4831445,12
1780671600,521557,4831466,12
1780682400,521443,4831629,12
1780693200,521400,4831277,12
1780704000,521494,4831185,12
1780714800,521877,4832088,12
1780725600,522486,4832649,25
1780736400,523212,4832987,25
1780747200,524135,4832872,6
1780758000,524871,4833072,8
1780768800,525660,4832906,6
1780779600,526057,4832874,6
1780790400,526168,4832846,8
1780801200,526442,4832828,12
1780812000,526395,4832684,6
1780822800,526421,4832906,12
1780833600,526203,4833044,12
1780844400,526191,4833119,8
1780855200,526093,4833325,6
1780866000,526367,4833104,12
1780876800,526316,4833180,8
1780887600,526350,4832963,8
1780898400,526651,4832937,25
1780920000,526524,4833192,25
1780930800,526621,4833223,25
1780941600,526856,4833042,8
1780952400,526759,4832867,25
1780963200,526614,4832728,6
1780974000,526560,4832998,12
1780984800,526443,4833161,8
1780995600,526170,4833188,8
1781006400,526121,4833164,25
1781017200,526001,4833155,8
1781028000,526150,4832962,6
1781038800,526213,4833216,12
1781049600,526124,4833073,12
1781060400,526206,4833023,8
1781071200,526629,4833095,12
1781082000,526862,4833070,6
1781092800,526583,4832839,6
1781103600,526502,4833185,8
1781114400,526546,4833058,8
1781125200,526512,4833056,6
1781136000,526363,4833145,6
