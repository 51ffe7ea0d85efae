fi	en	subject
kanta	position	politics
kanta	stock	fisheries
kanta	base
