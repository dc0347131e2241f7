# Guaraná in cans, six-packs and cases
single;LATA;Guaraná 350 ml;370
pack;FARDO;Guaraná, fardo com 6;2240;6;LATA
pack;CAIXA;Guaraná, caixa com 24;9100;4;FARDO
barcode;LATA;7890000000017
barcode;FARDO;7890000000025
barcode;CAIXA;07890000000017
price;LATA;1;3,49
price;LATA;12;3,25
price;FARDO;1;19,80
price;CAIXA;1;76,80
promo;LATA;1;2,99;2027-01-15;2027-01-17
promo;FARDO;1;17,40;2027-01-15;2027-01-17
promo;CAIXA;1;69,60;2027-01-16;2027-01-20

# Oil, in a case of 20 that was entered as 12
single;OLEO;Óleo de soja 900 ml;850
pack;OLEO-CX;Óleo de soja, caixa;17400;12;OLEO

# Rice, in a bale that was entered as its own contents
pack;ARROZ-FD;Arroz 5 kg, fardo;30100;6;ARROZ-FD
price;ARROZ-FD;1;149,40
