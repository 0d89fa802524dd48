Gauze swab,Sterile gloves,Plastic forceps,Saline pod,Cotton ball,Gallipot,Disposable scissors,Absorbent pad,Sterile drape,Paper towel,Wound ruler
4,1,1,1,2,1,0,1,1,2,0
4,1,1,2,0,1,1,1,1,1,0
4,1,1,1,0,1,0,1,1,1,1
5,1,1,3,4,1,0,1,1,1,0
5,1,1,1,4,1,0,1,1,1,1
4,1,1,2,0,0,0,2,1,1,0
3,1,1,1,2,1,0,1,0,1,0
4,1,1,2,3,1,0,1,1,2,1
3,2,1,1,3,1,0,0,0,1,0
5,1,1,2,1,1,0,0,0,2,1
4,1,1,2,0,1,0,1,1,1,0
8,1,1,1,3,1,0,0,1,1,0
5,1,1,1,4,1,0,1,1,1,0
4,1,0,1,3,1,0,1,1,1,0
2,2,1,2,0,1,0,1,1,2,0
5,1,1,2,2,1,1,1,1,2,1
4,1,1,1,2,1,0,1,0,1,1
6,1,1,2,2,1,0,0,1,1,1
4,1,1,1,2,1,0,0,1,1,0
3,2,1,1,3,1,0,0,1,2,1
6,1,1,1,0,1,0,1,1,2,0
3,1,1,1,0,1,0,1,1,2,1
3,1,1,0,2,1,0,1,0,1,1
2,1,1,1,0,1,0,1,1,2,1
5,1,1,1,0,1,0,0,1,1,1
4,1,1,1,3,1,0,2,1,1,1
5,2,1,1,3,1,1,1,1,1,1
6,1,1,1,3,1,1,1,1,1,1
6,1,0,1,2,1,0,0,1,1,1
3,1,1,1,0,1,0,1,1,2,1
8,1,1,1,0,1,0,1,1,1,0
4,1,1,1,3,1,0,1,1,1,1
5,1,2,1,0,1,0,1,1,1,1
4,2,1,1,1,1,0,1,1,1,0
3,1,1,1,3,0,0,1,1,1,0
5,1,1,1,2,1,0,1,1,1,1
4,1,1,1,2,1,0,1,1,1,1
6,2,1,1,4,1,1,1,0,1,1
4,1,1,1,3,1,0,1,0,1,1
6,2,0,1,3,1,0,0,0,1,0
5,1,1,1,0,1,0,2,1,1,0
8,1,1,1,1,1,0,1,0,1,1
3,1,1,1,0,1,0,0,1,2,1
6,1,1,1,2,1,0,1,1,1,1
6,1,1,2,2,1,0,1,1,1,0
4,1,1,1,2,1,1,1,1,1,1
4,1,2,1,2,1,1,0,1,1,0
4,1,1,1,0,1,1,1,1,2,1
11,1,1,0,2,1,0,2,0,1,0
4,1,0,2,1,1,0,1,1,1,1
4,1,1,0,0,0,0,1,1,2,1
2,2,2,0,3,1,0,2,1,1,1
5,1,2,2,2,1,0,1,1,1,1
3,1,1,1,0,1,0,1,1,2,1
5,1,0,2,3,1,0,1,1,1,1
5,1,1,1,4,1,0,0,0,1,1
5,1,1,0,0,1,0,1,1,1,0
4,1,1,0,0,1,0,1,1,1,0
6,1,1,3,0,1,0,2,1,1,0
6,1,0,1,1,1,0,1,0,1,1
