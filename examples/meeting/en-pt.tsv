en	pt
position	posição
stock	unidade populacional
base	base
