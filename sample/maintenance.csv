notice,equipment,start,end,announced
M-1,ruiru-tower,2026-11-15 01:00,2026-11-15 03:00,2026-11-10 09:00
M-2,kiambu-tower,2026-11-30 23:00,2026-12-01 04:00,2026-12-01 08:00
