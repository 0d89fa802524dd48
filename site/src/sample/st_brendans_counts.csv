Gauze sponge,Procedure gloves,Dressing forceps,Saline sachet,Cotton wool ball,Plastic pot,Dressing scissors,Wound pad,Fenestrated drape,Hand towel,Skin barrier wipe
4,1,2,2,0,1,1,1,0,1,1
6,1,2,2,0,1,1,1,0,1,1
5,1,1,2,0,1,0,1,0,1,1
6,1,2,2,0,0,1,1,0,2,1
8,1,1,2,0,0,1,1,0,1,0
7,1,1,1,2,1,1,1,0,2,1
6,1,2,2,3,1,1,1,0,1,1
8,2,2,2,2,1,1,1,0,1,1
6,1,1,2,0,1,0,1,0,1,1
5,1,1,2,3,0,0,1,0,1,1
7,1,1,1,0,1,1,1,0,1,1
8,1,1,2,3,1,0,0,1,1,1
6,1,1,3,1,1,0,1,0,1,1
7,1,1,2,0,1,1,1,1,1,1
5,1,1,2,2,1,0,1,0,1,1
6,2,1,2,0,1,1,1,0,1,1
6,1,1,2,0,1,0,1,0,1,1
7,1,1,2,3,1,1,0,0,1,1
6,1,1,3,2,1,1,1,0,1,1
6,1,2,1,0,1,1,2,0,1,1
8,1,1,1,1,1,0,1,0,1,0
5,1,1,2,0,1,1,1,0,1,1
6,1,1,1,0,1,1,1,0,1,0
6,1,2,1,0,1,1,1,0,1,1
8,1,1,2,0,1,1,1,0,1,0
9,1,1,1,0,1,1,1,0,1,1
5,2,1,2,0,1,1,1,0,2,1
7,1,2,2,2,1,1,1,0,1,0
4,1,2,2,1,1,1,1,0,1,1
4,1,1,1,0,1,0,1,0,1,1
7,1,2,1,3,1,1,1,0,1,1
7,1,2,2,2,1,1,1,0,1,1
6,1,1,1,2,1,1,1,0,1,1
4,1,1,2,0,0,1,1,0,1,1
5,1,2,3,1,1,1,1,0,1,1
8,1,2,1,0,1,0,1,0,1,0
8,1,1,2,0,0,0,1,0,1,1
10,1,1,2,3,1,0,1,0,1,0
8,2,1,2,0,1,0,1,0,1,1
8,1,1,2,3,1,0,1,0,1,0
