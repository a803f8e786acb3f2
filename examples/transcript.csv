college,course,term,calendar,credits,grade
Cascade,ENGL 111,2024-09,quarter,4.5,A-
Cascade,MATH 151,2024-09,quarter,5,B
Cascade,CHEM 161,2024-09,quarter,4,B+
Cascade,PHIL 101,2025-01,quarter,5,B
Cascade,MATH 152,2025-01,quarter,5,C+
Cascade,CHEM 162,2025-01,quarter,4,B
Cascade,MATH 153,2025-04,quarter,5,D
Cascade,CHEM 163,2025-04,quarter,4,A
Cascade,MUSC 140,2025-04,quarter,4,A
Cascade,MATH 153,2025-09,quarter,5,B-
Cascade,WELD 100,2025-09,quarter,2,A
Lakeside,PED 100,2026-01,semester,1,P
Lakeside,PHI 100,2026-01,semester,3,C
