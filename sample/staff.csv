employee,date,event,hours
Ann Berg,2025-01-01,hired,40
Ann Berg,2025-08-04,vacation,120
Ann Berg,2026-05-11,leave,
Ann Berg,2026-06-01,returned,
Ann Berg,2026-08-03,vacation,80
Bo Chen,2024-03-18,hired,37:30
Bo Chen,2024-09-02,vacation,112:30
Bo Chen,2025-02-17,vacation,22:30
Bo Chen,2025-07-07,vacation,150
Bo Chen,2026-04-15,hours,30
Bo Chen,2026-07-06,vacation,120
Cy Diaz,2026-02-09,hired,20
Cy Diaz,2026-10-12,vacation,20
