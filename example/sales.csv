date,category,product,sales
2026-11-02,노트북,그램 14,285500000
2026-11-02,노트북,그램 16,163000000
2026-11-02,노트북,갤럭시북4,137600000
2026-11-02,노트북,갤럭시북4 프로,86100000
2026-11-02,노트북,맥북 에어 13,111400000
2026-11-02,노트북,씽크패드 E14,42700000
2026-11-02,노트북,비보북 15,23600000
2026-11-09,노트북,그램 14,337900000
2026-11-09,노트북,그램 16,199700000
2026-11-09,노트북,갤럭시북4,130200000
2026-11-09,노트북,갤럭시북4 프로,97100000
2026-11-09,노트북,맥북 에어 13,119400000
2026-11-09,노트북,씽크패드 E14,39700000
2026-11-09,노트북,비보북 15,18500000
2026-11-16,노트북,그램 14,283400000
2026-11-16,노트북,그램 16,208700000
2026-11-16,노트북,갤럭시북4,156000000
2026-11-16,노트북,갤럭시북4 프로,104800000
2026-11-16,노트북,맥북 에어 13,139500000
2026-11-16,노트북,씽크패드 E14,40000000
2026-11-16,노트북,비보북 15,19800000
2026-11-16,노트북,그램 프로 17,60200000
2026-11-23,노트북,그램 14,331600000
2026-11-23,노트북,그램 16,204700000
2026-11-23,노트북,갤럭시북4,158200000
2026-11-30,노트북,그램 16,162100000
2026-11-30,노트북,갤럭시북4,146500000
2026-11-30,노트북,갤럭시북4 프로,100900000
2026-11-30,노트북,맥북 에어 13,128200000
2026-11-30,노트북,씽크패드 E14,39700000
2026-11-30,노트북,비보북 15,20800000
2026-11-30,노트북,그램 프로 17,50900000
2026-11-30,노트북,갤럭시북5 프로,82500000
2026-12-07,노트북,그램 16,205300000
2026-12-07,노트북,갤럭시북4,144000000
2026-12-07,노트북,맥북 에어 13,120300000
2026-12-07,노트북,씽크패드 E14,49400000
2026-12-07,노트북,비보북 15,21500000
2026-12-07,노트북,그램 프로 17,64700000
2026-12-07,노트북,갤럭시북5 프로,80600000
