fi	pt
esittelijä	relator
