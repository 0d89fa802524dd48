Product,Quantity,Price,Required
Gauze sponge,5,0.052,
Procedure gloves,1,0.47,1
Dressing forceps,1,0.16,
Saline sachet,3,0.22,
Cotton wool ball,5,0.015,
Plastic pot,1,0.09,
Dressing scissors,1,1.10,
Wound pad,1,0.41,
Fenestrated drape,1,0.58,
Hand towel,1,0.04,
Skin barrier wipe,2,0.33,
