country,campaign,device,week,installs,spend
US,dragons,ios,2026-W51,420,1386.00
US,dragons,android,2026-W51,910,1547.35
US,dragons,ios,2026-W52,385,1424.50
US,castles,ios,2026-W52,120,612.10
US,knights,android,2026-W52,4,88.00
DE,dragons,android,2026-W51,300,402.99
DE,castles,ios,2026-W52,75,228.75
JP,knights,ios,2026-W52,0,35.00
