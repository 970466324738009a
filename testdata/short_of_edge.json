{"code":"118a562d","profile":{"zone":{"left":1,"right":13,"up":1,"down":1},"top_speed":600,"curves":[{"fitted":[0,11,25,43,65,90,119,151,187,226,269,315,365,418,475,536,600,600,600,600,600,600,600,600,600,600,600,600,600,600,600,600,600,600,600,600,600,600,600,600,600,600,600,600,600]},{"fitted":[0,12,28,48,72,100,132,168,208,252,300,352,408,468,532,600,600,600,600,600,600,600,600,600,600,600,600,600,600,600,600,600,600,600,600,600,600,600,600,600,600,600,600,600,600]},{"fitted":[0,12,28,48,72,100,132,168,208,252,300,352,408,468,532,600,600,600,600,600,600,600,600,600,600,600,600,600,600,600,600,600,600,600,600,600,600,600,600,600,600,600,600,600,600]},{"fitted":[0,9,22,37,55,76,100,126,155,187,222,259,300,343,388,437,488,543,600,600,600,600,600,600,600,600,600,600,600,600,600,600,600,600,600,600,600,600,600,600,600,600,600,600,600]},{"fitted":[0,7,17,28,42,57,74,93,114,136,161,187,215,245,277,311,347,384,423,465,508,553,600,600,600,600,600,600,600,600,600,600,600,600,600,600,600,600,600,600,600,600,600,600,600]},{"fitted":[0,17,42,74,114,161,215,277,347,423,508,600,600,600,600,600,600,600,600,600,600,600,600,600,600,600,600,600,600,600,600,600,600,600,600,600,600,600,600,600,600,600,600,600,600]},{"fitted":[0,600,600,600,600,600,600,600,600,600,600,600,600,600,600,600,600,600,600,600,600,600,600,600,600,600,600,600,600,600,600,600,600,600,600,600,600,600,600,600,600,600,600,600,600]},{"fitted":[0,25,65,119,187,269,365,475,600,600,600,600,600,600,600,600,600,600,600,600,600,600,600,600,600,600,600,600,600,600,600,600,600,600,600,600,600,600,600,600,600,600,600,600,600]}],"rest_point":{"x":12,"y":0}}}