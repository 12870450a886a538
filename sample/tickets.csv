ticket,equipment,start,end
T-1,karen-tower,2026-10-31 21:00,2026-11-01 05:00
T-2,thika-fibre,2026-11-03 10:00,2026-11-03 12:30
T-3,ruiru-tower,2026-11-03 11:00,2026-11-03 13:30
T-4,ngong-microwave,2026-11-03 12:00,2026-11-03 12:45
T-5,ruiru-tower,2026-11-15 01:00,2026-11-15 03:20
T-6,kiambu-tower,2026-11-30 23:00,2026-12-01 04:00
