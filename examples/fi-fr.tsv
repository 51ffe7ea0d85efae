fi	fr
pankki	banque
ranta	rive
