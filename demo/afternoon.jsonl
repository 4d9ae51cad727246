{"type":"confirm","person":"Elif","packet":1}
{"type":"draft","scene":"7","draft":2,"heading":"INT. YALI - NIGHT","cast":["DEFNE","ÖMER"],"props":["letter"],"speeches":[{"speaker":"ÖMER","text":"Mektubu okudun mu?"},{"speaker":"DEFNE","text":"Belki."}]}
{"type":"draft","scene":"7","draft":3,"heading":"INT. YALI - NIGHT","cast":["DEFNE"],"props":["letter"],"speeches":[{"text":"She burns the letter."},{"speaker":"DEFNE","text":"Her kelimesini okudum."}]}
