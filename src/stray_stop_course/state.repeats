dT ?‹’Ò•P+^Œ4Ýt5Cç 7áƒ	r£È`›0Î