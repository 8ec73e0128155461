store,style,size,sold
Leeds,Linen shirt,S,1
Leeds,Wrap dress,12,1
York,Linen shirt,M,4
York,Linen shirt,L,3
York,Linen shirt,XL,1
York,Wrap dress,10,3
York,Chinos,30,1
York,Chinos,32,2
Bath,Linen shirt,M,3
Bath,Linen shirt,L,2
Bath,Wrap dress,14,1
Bath,Chinos,30,1
Bath,Chinos,32,2
Bath,Chinos,34,2
Belfast,Linen shirt,S,2
Belfast,Linen shirt,M,3
Belfast,Linen shirt,L,2
Belfast,Linen shirt,XL,1
Belfast,Wrap dress,8,1
