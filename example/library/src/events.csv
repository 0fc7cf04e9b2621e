turbine,event,start,end
,logged,2026-01-01T00:00:00Z,2026-01-07T00:00:00Z
T07,slowdown,2026-01-02T22:05:00Z,2026-01-03T06:00:00Z
T06,iced,2026-01-04T00:00:00Z,
