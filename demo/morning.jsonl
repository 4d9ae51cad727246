{"type":"person","name":"Elif","plays":["Defne"]}
{"type":"person","name":"Barış","plays":["Ömer"]}
{"type":"person","name":"Can","follows":["props"]}
{"type":"schedule","scene":"7","at":"2027-01-06T14:00:00+03:00"}
{"type":"draft","scene":"7","draft":1,"heading":"INT. YALI - NIGHT","cast":["DEFNE","ÖMER"],"props":["letter"],"speeches":[{"speaker":"ÖMER","text":"Mektubu okudun mu?"},{"speaker":"DEFNE","text":"Hayır."}]}
