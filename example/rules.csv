kind,service,hours,months,assemblies,includes,place
mast,bolts,,12,4,,site
mast,welds,,48,12,bolts,workshop
winch,oil,250,6,,,site
winch,overhaul,2000,36,,oil,workshop
rope,inspect,200,3,,,site
