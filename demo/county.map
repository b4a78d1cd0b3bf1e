Farm  Farm  Marsh  Hill
Farm  Farm  Marsh  Hill
