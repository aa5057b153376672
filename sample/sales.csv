sku,date,sold
tape,2026-12-09,18
gloves,2026-12-09,10
boxes,2026-12-09,30
labels,2026-12-10,7
gloves,2026-12-11,10
boxes,2026-12-11,60
tape,2026-12-14,17
boxes,2026-12-15,30
tape,2026-12-16,18
gloves,2026-12-16,10
boxes,2026-12-16,30
labels,2026-12-17,7
gloves,2026-12-18,10
boxes,2026-12-18,60
tape,2026-12-21,17
boxes,2026-12-22,30
tape,2026-12-23,18
gloves,2026-12-23,10
boxes,2026-12-23,30
labels,2026-12-24,7
gloves,2026-12-25,10
boxes,2026-12-25,60
tape,2026-12-28,17
boxes,2026-12-29,30
tape,2026-12-30,18
gloves,2026-12-30,10
boxes,2026-12-30,30
labels,2026-12-31,7
gloves,2027-01-01,10
boxes,2027-01-01,60
tape,2027-01-04,17
boxes,2027-01-05,30
