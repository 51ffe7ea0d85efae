fr	pt
position	posição
