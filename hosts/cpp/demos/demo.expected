frame 0: recomputed 4, draw tree(x=3)
frame 1: recomputed 2, draw cart(x=-9) cup(x=-8) tree(x=3)
frame 2: recomputed 2, draw cart(x=-2) cup(x=-1) tree(x=3)
frame 3: recomputed 2, draw cart(x=5) cup(x=6) tree(x=3)
frame 4: recomputed 2, draw cart(x=12) tree(x=3)
