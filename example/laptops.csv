date,category,product,seller,price,shipping,in_stock
2026-11-02,노트북,그램 14,한빛몰,1290000,3000,yes
2026-11-02,노트북,그램 16,한빛몰,1690000,3000,yes
2026-11-02,노트북,그램 16,용산컴,1699000,0,yes
2026-11-02,노트북,그램 16,누리샵,1705000,2500,yes
2026-11-02,노트북,갤럭시북4,한빛몰,990000,3000,yes
2026-11-02,노트북,갤럭시북4 프로,한빛몰,1790000,3000,yes
2026-11-02,노트북,갤럭시북4 프로,용산컴,1799000,0,yes
2026-11-02,노트북,맥북 에어 13,한빛몰,1390000,3000,yes
2026-11-02,노트북,씽크패드 E14,한빛몰,890000,3000,yes
2026-11-02,노트북,씽크패드 E14,용산컴,899000,0,yes
2026-11-02,노트북,비보북 15,한빛몰,690000,3000,yes
2026-11-09,노트북,그램 14,한빛몰,1245000,3000,yes
2026-11-09,노트북,그램 16,한빛몰,1635000,3000,yes
2026-11-09,노트북,그램 16,용산컴,164400,0,yes
2026-11-09,노트북,그램 16,누리샵,1650000,2500,yes
2026-11-09,노트북,갤럭시북4,한빛몰,970000,3000,yes
2026-11-09,노트북,갤럭시북4 프로,한빛몰,1790000,3000,yes
2026-11-09,노트북,갤럭시북4 프로,용산컴,1799000,0,yes
2026-11-09,노트북,맥북 에어 13,한빛몰,1390000,3000,yes
2026-11-09,노트북,씽크패드 E14,한빛몰,890000,3000,yes
2026-11-09,노트북,씽크패드 E14,용산컴,899000,0,yes
2026-11-09,노트북,비보북 15,한빛몰,681000,3000,yes
2026-11-16,노트북,그램 14,한빛몰,1206000,3000,yes
2026-11-16,노트북,그램 16,한빛몰,1587000,3000,yes
2026-11-16,노트북,그램 16,용산컴,1596000,0,yes
2026-11-16,노트북,그램 16,누리샵,1602000,2500,yes
2026-11-16,노트북,갤럭시북4,한빛몰,970000,3000,yes
2026-11-16,노트북,갤럭시북4 프로,한빛몰,1790000,3000,yes
2026-11-16,노트북,갤럭시북4 프로,용산컴,1799000,0,yes
2026-11-16,노트북,맥북 에어 13,한빛몰,1390000,3000,yes
2026-11-16,노트북,씽크패드 E14,한빛몰,890000,3000,yes
2026-11-16,노트북,씽크패드 E14,용산컴,899000,0,yes
2026-11-16,노트북,비보북 15,한빛몰,664000,3000,yes
2026-11-16,노트북,그램 프로 17,한빛몰,2490000,3000,yes
2026-11-16,노트북,그램 프로 17,용산컴,2499000,0,yes
2026-11-23,노트북,그램 14,한빛몰,1206000,3000,yes
2026-11-23,노트북,그램 16,한빛몰,1587000,3000,yes
2026-11-23,노트북,그램 16,용산컴,1596000,0,yes
2026-11-23,노트북,그램 16,누리샵,1602000,2500,yes
2026-11-23,노트북,갤럭시북4,한빛몰,970000,3000,yes
2026-11-23,노트북,갤럭시북4 프로,한빛몰,1790000,3000,no
2026-11-23,노트북,갤럭시북4 프로,용산컴,1799000,0,no
2026-11-23,노트북,맥북 에어 13,한빛몰,1377000,3000,no
2026-11-23,노트북,씽크패드 E14,한빛몰,890000,3000,no
2026-11-23,노트북,씽크패드 E14,용산컴,899000,0,no
2026-11-23,노트북,비보북 15,한빛몰,643000,3000,no
2026-11-23,노트북,그램 프로 17,한빛몰,2402000,3000,no
2026-11-23,노트북,그램 프로 17,용산컴,2411000,0,no
2026-11-30,노트북,그램 16,한빛몰,1587000,3000,yes
2026-11-30,노트북,그램 16,용산컴,1596000,0,yes
2026-11-30,노트북,그램 16,누리샵,1602000,2500,yes
2026-11-30,노트북,갤럭시북4,한빛몰,970000,3000,yes
2026-11-30,노트북,갤럭시북4 프로,한빛몰,1745000,3000,yes
2026-11-30,노트북,갤럭시북4 프로,용산컴,1754000,0,yes
2026-11-30,노트북,맥북 에어 13,한빛몰,1377000,3000,yes
2026-11-30,노트북,씽크패드 E14,한빛몰,894000,3000,yes
2026-11-30,노트북,씽크패드 E14,용산컴,903000,0,yes
2026-11-30,노트북,비보북 15,한빛몰,643000,3000,yes
2026-11-30,노트북,그램 프로 17,한빛몰,2356000,3000,yes
2026-11-30,노트북,그램 프로 17,용산컴,2365000,0,yes
2026-11-30,노트북,갤럭시북5 프로,한빛몰,2290000,3000,yes
2026-12-07,노트북,그램 16,한빛몰,1558000,3000,yes
2026-12-07,노트북,그램 16,용산컴,1567000,0,yes
2026-12-07,노트북,그램 16,누리샵,1573000,2500,yes
2026-12-07,노트북,갤럭시북4,한빛몰,946000,3000,yes
2026-12-07,노트북,맥북 에어 13,한빛몰,1377000,3000,yes
2026-12-07,노트북,씽크패드 E14,한빛몰,860000,3000,yes
2026-12-07,노트북,씽크패드 E14,용산컴,869000,0,yes
2026-12-07,노트북,비보북 15,한빛몰,643000,3000,yes
2026-12-07,노트북,그램 프로 17,한빛몰,2325000,3000,yes
2026-12-07,노트북,그램 프로 17,용산컴,2334000,0,yes
2026-12-07,노트북,갤럭시북5 프로,한빛몰,2238000,3000,yes
