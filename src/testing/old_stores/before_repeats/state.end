
1493640142 8402 10 2 5901
