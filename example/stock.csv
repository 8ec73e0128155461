store,style,size,on_hand,reserved
Leeds,Linen shirt,XS,1,0
Leeds,Linen shirt,S,5,1
Leeds,Wrap dress,12,3,0
Leeds,Chinos,34,2,0
Leeds,Chinos,36,1,0
York,Linen shirt,M,3,0
York,Linen shirt,L,4,0
York,Linen shirt,XL,1,0
York,Wrap dress,8,1,0
York,Wrap dress,10,3,1
York,Chinos,30,1,0
York,Chinos,32,2,0
Bath,Linen shirt,M,2,0
Bath,Linen shirt,L,3,1
Bath,Wrap dress,14,3,0
Bath,Wrap dress,16,1,0
Bath,Chinos,30,1,0
Bath,Chinos,32,2,0
Bath,Chinos,34,2,0
Bath,Chinos,36,1,0
Belfast,Linen shirt,XS,1,0
Belfast,Linen shirt,S,2,0
Belfast,Linen shirt,M,2,0
Belfast,Linen shirt,L,2,0
Belfast,Wrap dress,8,1,0
