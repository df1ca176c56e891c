glow        # A grid before the first hour serves each hour that lacks its own.
0 20 90
0  0 35

hour 23:00 sun -42.1 moon 6 lit 55
low
10  0 0
40 15 ?
aurora
80 80 80
70 70 70

hour 00:00 sun -46 moon -0.5
low
0 0 0
5 5 5

end
