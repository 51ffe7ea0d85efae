# Aino, ECON and ENVI
fi	en	subject
Euroopan keskuspankki (EKP)	European Central Bank (ECB)	finance
pankki	bank
ranta	bank; shore
lakiesitys	bill	law
lasku	bill; invoice	trade
esittelijä	rapporteur
varjoesittelijä	shadow rapporteur
