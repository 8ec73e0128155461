from,to,per_parcel,per_garment
*,*,9.50,0.40
Leeds,York,4.00,0.40
*,Belfast,24.00,0.60
Belfast,*,24.00,0.60
