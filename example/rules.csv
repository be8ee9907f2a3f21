kind,service,hours,months,assemblies,includes
mast,bolts,,12,4,
mast,welds,,48,12,bolts
winch,oil,250,6,,
winch,overhaul,2000,36,,oil
rope,inspect,200,3,,
