time,event,part,crane,hours,assemblies,kind,service
2026-03-02 08:00,new,M1,,,,mast,
2026-09-01 08:00,used,M1,,400,2,,
2026-09-01 08:00,new,W1,,,,winch,
2026-09-01 08:00,new,W2,,,,winch,
2026-09-01 08:00,new,R1,,,,rope,
2026-10-01 07:00,reading,,TC1,5000,,,
2026-10-01 07:00,fit,M1,TC1,,,,
2026-10-01 07:00,fit,W1,TC1,,,,
2026-10-01 07:00,fit,R1,TC1,,,,
2026-10-30 17:00,reading,,TC1,5130,,,
2026-11-12 10:00,remove,W1,TC1,,,,
2026-11-12 10:00,fit,W2,TC1,,,,
2026-11-13 09:00,service,W1,,,,,oil
2026-11-30 17:00,reading,,TC1,5215.5,,,
2026-11-30 17:00,remove,M1,TC1,,,,
2026-11-30 17:00,remove,W2,TC1,,,,
2026-11-30 17:00,remove,R1,TC1,,,,
