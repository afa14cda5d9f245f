{"at":0,"op":"update","shop":"ani","product":"kopi","fields":{"price":45000},"by":-2,"stock":98}
{"at":100,"op":"create","shop":"ani","product":"batik","fields":{"name":"Batik"}}
{"at":200,"op":"create","shop":"ani","product":"batik","variant":"xl","stock":1}
{"at":300,"op":"create","shop":"ani","product":"typo"}
{"at":400,"op":"update","shop":"ani","product":"kopi","fields":{"price":39000},"by":-5,"stock":93}
{"at":500,"op":"delete","shop":"ani","product":"typo"}
{"at":600,"op":"update","shop":"ani","product":"batik","variant":"xl","by":-1,"stock":0}
{"at":3000,"op":"tick"}
