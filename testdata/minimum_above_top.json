{"code":"367531f9","profile":{"zone":{"left":2,"right":4,"up":1,"down":3},"top_speed":300,"curves":[{"fitted":[0,6,15,26,39,55,73,93,116,141,168,197,229,263,300,300,300,300,300,300,300,300,300,300,300,300,300,300,300,300,300,300,300,300,300,300,300,300,300,300,300,300,300,300,300]},{"fitted":[0,4,11,18,27,38,50,63,77,93,111,129,150,171,194,218,244,271,300,300,300,300,300,300,300,300,300,300,300,300,300,300,300,300,300,300,300,300,300,300,300,300,300,300,300]},{"fitted":[0,3,7,12,18,25,32,41,50,59,70,81,93,106,120,134,150,166,182,200,218,237,257,278,300,300,300,300,300,300,300,300,300,300,300,300,300,300,300,300,300,300,300,300,300]},{"fitted":[0,4,9,15,22,30,39,50,61,73,86,101,116,132,150,168,187,208,229,252,275,300,300,300,300,300,300,300,300,300,300,300,300,300,300,300,300,300,300,300,300,300,300,300,300]},{"fitted":[0,4,10,17,25,35,46,58,71,86,101,118,137,156,177,199,222,247,272,300,300,300,300,300,300,300,300,300,300,300,300,300,300,300,300,300,300,300,300,300,300,300,300,300,300]},{"fitted":[0,7,18,32,50,70,93,120,150,182,218,257,300,300,300,300,300,300,300,300,300,300,300,300,300,300,300,300,300,300,300,300,300,300,300,300,300,300,300,300,300,300,300,300,300]},{"fitted":[0,9,24,42,66,93,126,162,204,249,300,300,300,300,300,300,300,300,300,300,300,300,300,300,300,300,300,300,300,300,300,300,300,300,300,300,300,300,300,300,300,300,300,300,300]},{"fitted":[0,12,32,59,93,134,182,237,300,300,300,300,300,300,300,300,300,300,300,300,300,300,300,300,300,300,300,300,300,300,300,300,300,300,300,300,300,300,300,300,300,300,300,300,300]}],"min_speed":600}}