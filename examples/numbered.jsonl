{"seq":1,"at":0,"op":"update","shop":"ani","product":"kopi","fields":{"price":45000},"by":-2,"stock":98}
{"seq":2,"at":100,"op":"create","shop":"ani","product":"batik","fields":{"name":"Batik"}}
{"seq":3,"at":200,"op":"create","shop":"ani","product":"batik","variant":"xl","stock":1}
{"seq":4,"at":300,"op":"create","shop":"ani","product":"typo"}
{"seq":5,"at":400,"op":"update","shop":"ani","product":"kopi","fields":{"price":39000},"by":-5,"stock":93}
{"seq":6,"at":500,"op":"delete","shop":"ani","product":"typo"}
{"seq":7,"at":600,"op":"update","shop":"ani","product":"batik","variant":"xl","by":-1,"stock":0}
{"seq":8,"at":3000,"op":"tick"}
