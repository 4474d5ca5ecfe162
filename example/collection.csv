especie;provincia;collector;country
Morpho helenor;Heredia;ana mora;CR
