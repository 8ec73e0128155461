style,price,clearance_price,sizes,core_sizes
Linen shirt,55,22,XS|S|M|L|XL,S|M|L
Wrap dress,89,35,8|10|12|14|16,10|12|14
Chinos,60,30,30|32|34|36,32|34
