single;LATA;Guaraná 350 ml;370
pack;FARDO;Fardo com 6;2240;6;LATA
pack;CAIXA;Caixa com 24;9100;4;FARDO
barcode;LATA;7890000000017
price;LATA;1;3,49
price;LATA;12;3,25
price;FARDO;1;19,80
price;CAIXA;1;76,80
promo;CAIXA;1;69,60;2027-01-15;2027-01-17
