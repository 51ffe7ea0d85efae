fr	pt
banque	banco
rive	margem
