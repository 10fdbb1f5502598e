[0, 300000] [0, 300000]
[0, 300000] [0, 300000]
[0, 300000] [0, 300000]
[0, 300000] [0, 300000]
