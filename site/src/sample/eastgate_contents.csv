Product,Quantity,Price,Required
Gauze swab,10,0.045,
Sterile gloves,2,0.42,1
Plastic forceps,2,0.19,
Saline pod,1,0.28,
Cotton ball,6,0.012,
Gallipot,2,0.07,
Disposable scissors,1,0.86,
Absorbent pad,2,0.36,
Sterile drape,1,0.31,1
Paper towel,2,0.03,
Wound ruler,1,0.06,
