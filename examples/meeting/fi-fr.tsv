fi	fr
kanta	position
